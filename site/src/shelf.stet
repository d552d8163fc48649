// Which towers My towers has, and which it has room for.
import json { Json }
import ./design { Custom, Design, Name }

pub const most_towers = 20

// Each is saved by itself, under its design's key. So two tabs can't save over each other's towers,
// or add one design twice.
pub data Kept { tower: Custom, added: Moment }

pub Kept is Json

// The oldest comes first. One that's under another design's key has been damaged, and is left out.
pub fn towers_in(saved: Map<Text, Kept>) -> List<Custom> {
  claim every key, kept in saved { key != kept.tower.design.key() or result.has(kept.tower) }

  whole = saved.filter((key, kept) => key == kept.tower.design.key()).values()
  whole.sorted_by(kept => kept.added).map(kept => kept.tower)
}

pub type Refusal = same_design(Name) | full

// Fails unless a design can join the others, or take the place of `replaced`. If another tab has
// deleted that, this is one more tower like any other.
pub fn check_room(towers: [Custom], design: Design, replaced: Design?) {
  spec is_new = every other in towers { other.design == replaced or other.design != design }
  spec takes_a_place = any other in towers { other.design == replaced }
  claim succeeds == (is_new and (takes_a_place or towers.size < 20))

  // A save never goes over a tower that the player didn't choose to edit.
  claim every other in towers {
    if succeeds and other.design == design { replaced == design }
  }

  if towers.first_where(other => other.design == design) is some(twin) and replaced != design {
    fail Refusal.same_design(twin.name)
  }

  if towers.size >= most_towers and not towers.any(other => other.design == replaced) {
    fail Refusal.full
  }
}

pub fn Refusal.reason(self) -> Text {
  match self {
    :same_design(name) => "My towers already has this design, as “{name}”."
    :full => "My towers is full, at {most_towers}. Delete one to make room."
  }
}
