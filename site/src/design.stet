// What a player can make of a tower, and which of those towers can be played.
import codec
import json { Json }
import unicode
import ./tower { Bay, Bays, Tower, bay_count, columns }

pub const specks_per_filth = 8

pub type Place = Int where 0 <= it < bay_count

pub const thinnest_frame = 4
pub const thickest_frame = 13
pub type Frame = Int where thinnest_frame <= it <= thickest_frame

pub const fewest_flings = 1
pub const most_flings = 9
pub type Flings = Int where fewest_flings <= it <= most_flings

pub const fewest_rinses = 0
pub const most_rinses = 9
pub type Rinses = Int where fewest_rinses <= it <= most_rinses

// Whatever is in the builder, whether or not it can be played.
pub data Draft { bays: Bays, frame: Frame, flings: Flings, rinses: Rinses }

// Nothing but a Design is played, saved or shared.
pub type Design = Draft where has_dirt(it.bays) and floating(it.bays).is_empty()

pub const longest_name = 24
pub type Name = Text where unicode.trim(it) == it and 1 <= it.char_count() <= longest_name

// A tower that a player has built.
pub data Custom { name: Name, design: Design }

pub Draft is Json
pub Custom is Json

pub table Flaw | reason: Str {
  bad_name     | "The name needs 1 to 24 characters."
  no_speck     | "There's nothing to clean. Paint some glass of filth 1 or more."
  floating_bay | "The bays marked in red have no path to the lowest floor. Corners don't count."
}

// Makes a tower of what's in the builder, or says why it isn't one.
pub fn Custom.new(typed_name: Str, draft: Draft) -> Custom {
  claim if succeeds {
    result.name == unicode.trim(typed_name) and result.design == draft
  }

  claim succeeds
    == (1 <= unicode.trim(typed_name).char_count() <= 24
      and draft.speck_count() > 0
      and floating(draft.bays).is_empty())

  name = Name.of(unicode.trim(typed_name)) else fail Flaw.bad_name
  if not has_dirt(draft.bays) { fail Flaw.no_speck }
  Custom { name, design: Design.of(draft) else fail Flaw.floating_bay }
}

fn has_dirt(bays: Bays) -> Bool { bays.any(bay => bay.filth > 0) }

pub fn Draft.speck_count(self) -> Int { @bays.sum(bay => bay.filth) * specks_per_filth }

// The bays that aren't sky, but have no path to the lowest floor through such bays.
pub fn floating(bays: Bays) -> List<Place> {
  claim every place: Place {
    result.has(place) == (bays[place] != :sky and join_to_ground(bays)[place] is none)
  }

  turns = join_to_ground(bays)
  var found = List<Place>()
  for place in 0..bay_count {
    if bays[place] != :sky and turns[place] is none { found.push(place) }
  }

  found
}

// When each bay was joined to the ground, if it has been.
type Turns = [Int?; bay_count]

spec fn share_a_side(a: Place, b: Place) -> Bool {
  (a / 6 - b / 6).abs() + (a % 6 - b % 6).abs() == 1
}

spec fn has_way_down(bays: Bays, turns: Turns, place: Place, turn: Int) -> Bool {
  bays[place] != :sky
    and (place / 6 == 7 or any next: Place {
      share_a_side(place, next) and turns[next] is some(sooner) and sooner < turn
    })
}

// Works outward from the lowest floor, a bay at a time.
fn join_to_ground(bays: Bays) -> Turns {
  // A joined bay has a path: each step goes to one that was joined sooner, until the lowest floor.
  claim every place: Place {
    if result[place] is some(turn) { has_way_down(bays, result, place, turn) }
  }

  // Any other has none, since it's neither on the lowest floor nor next to one that's joined.
  claim every place: Place {
    if result[place] is none and bays[place] != :sky {
      place / 6 != 7 and every next: Place { not share_a_side(place, next) or result[next] is none }
    }
  }

  var turns: Turns = [none; bay_count]
  var turn = 0
  while next_to_join(bays, turns) is some(place) {
    invariant every joined: Place {
      if turns[joined] is some(when) { when < turn and has_way_down(bays, turns, joined, when) }
    }

    turns[place] = turn
    turn += 1
  }

  turns
}

fn next_to_join(bays: Bays, turns: Turns) -> Place? {
  claim if result is some(place) and place / 6 != 7 {
    any next: Place { share_a_side(place, next) and turns[next] is not none }
  }

  for place in reverse 0..bay_count {
    if bays[place] == :sky or turns[place] is not none { continue }
    if place >= bay_count - columns
        or turns[place + columns] is not none
        or (place >= columns and turns[place - columns] is not none)
        or (place % columns > 0 and turns[place - 1] is not none)
        or (place % columns < columns - 1 and turns[place + 1] is not none) {
      return place
    }
  }

  none
}

pub fn Draft.tower(self) -> Tower { Tower(@bays, @frame) }

pub const code_size = bay_count + 3

// A byte for each bay, and then the frame, the flings and the rinses.
pub fn Draft.code(self) -> List<u8> {
  claim result.size == code_size and from_code(result) == self

  @bays.map(bay => u8(Int(bay))) + [u8(@frame), u8(@flings), u8(@rinses)]
}

pub fn from_code(code: [u8]) -> Draft? {
  if code.size != code_size { return none }
  var bays: Bays = [:sky; bay_count]
  for place in 0..bay_count { bays[place] = try Bay.all.get(code[place]) }
  Draft {
    bays,
    frame: try Frame.of(code[bay_count]),
    flings: try Flings.of(code[bay_count + 1]),
    rinses: try Rinses.of(code[bay_count + 2]),
  }
}

// What a design is saved under. No other has the same key.
pub fn Draft.key(self) -> Text {
  claim result.size == 2 * code_size
  claim every other: Draft { other == self or codec.hex(other.code()) != result }

  codec.hex(@code())
}
