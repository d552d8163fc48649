// The towers that the player has saved.
import storage
import ./design { Custom, Design }
import ./shelf { Kept }

live saved = storage.records<Kept>("towers")

pub live all = shelf.towers_in(@saved.all)

// Until they've been read, there's no telling whether there's room for another.
pub live is_loading = @saved.is_loading

// Adds a tower, or puts it in the place of `replaced`. Fails, and changes nothing, if there's no
// room for it.
pub fn save(tower: Custom, replaced: Design? = none) {
  shelf.check_room(@all, tower.design, replaced)

  var added = Clock.now()
  if replaced is some(earlier) and @saved.all.get(earlier.key()) is some(kept) {
    added = kept.added
    if earlier != tower.design { @saved.remove(earlier.key()) }
  }

  @saved.set(tower.design.key(), Kept { tower, added })
}

// The design's best score stays on record.
pub fn delete(design: Design) { @saved.remove(design.key()) }
