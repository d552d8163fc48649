import random
import ./drafts { bunker, draft_of, filled_with, home }

test "a draft counts eight specks for each step of filth" {
  expect home().design.speck_count() == 760
  expect filled_with(:glass9).speck_count() == 3_456
  expect bunker(:water).speck_count() == 0
}

test "a tower needs a speck" {
  expect Custom("Bunker", bunker(each(Bay.water, Bay.glass0))) fails Flaw.no_speck
  expect Custom("Bunker", bunker(:glass1)).design == bunker(:glass1)
}

test "a name has 1 to 24 characters, after trimming" {
  draft = home().design
  for name in ["", "   ", "\u{a0}\u{3000}\t"] { expect Custom(name, draft) fails Flaw.bad_name }
  for letter in ["W", "é", "🪣"] {
    expect Custom(letter, draft).name == letter
    expect Custom("  {letter.repeat(24)}\u{a0}", draft).name == letter.repeat(24)
    expect Custom(letter.repeat(25), draft) fails Flaw.bad_name
  }
}

test "a corner is no path to the ground" {
  var draft: Draft = home().design
  draft.bays[6] = :sky
  expect floating(draft.bays) == [0]
  expect Custom("Home", draft) fails Flaw.floating_bay
}

test "a path can go up, down and sideways, but not round the edge of the grid" {
  winding: List<Text> = [
    "#~#1##", "#....#", "#.##.#", "#.#..#", "#.#.##", "#.###.", "#.....", "#.....",
  ]
  expect floating(tower.bays_of(winding)).is_empty()

  wrapped: List<Text> = [
    "......", "......", "......", "......", "......", "1....#", ".....1", "#.....",
  ]
  expect floating(tower.bays_of(wrapped)) == [30, 35, 41]
}

// Searches from the bay itself, by floor and column.
fn has_path(plan: [Text], floor: Int, column: Int, edit seen: Set<(Int, Int)>) -> Bool {
  if not (0 <= floor < 8 and 0 <= column < 6) or plan[floor][column] == '.' { return false }
  if seen.has((floor, column)) { return false }
  seen.add((floor, column))
  floor == 7
    or has_path(plan, floor + 1, column, edit seen)
    or has_path(plan, floor - 1, column, edit seen)
    or has_path(plan, floor, column + 1, edit seen)
    or has_path(plan, floor, column - 1, edit seen)
}

test "the floating bays are those from which a plain search finds no path" (seed: Int) {
  var rng = random.new(seed)
  plan =
    List.filled_by(8, _ => List.filled_by(6, _ => ["#", "~", "3", ".", "."][rng.below(5)]).join(""))
  var expected = List<Place>()
  for place in 0..48 {
    var seen = Set<(Int, Int)>()
    if plan[place / 6][place % 6] != '.' and not has_path(plan, place / 6, place % 6, edit seen) {
      expected.push(place)
    }
  }

  expect floating(tower.bays_of(plan)) == expected
}

test "a saved tower that breaks a rule can't be read" {
  saved = json.encode(home())
  expect json.try_decode<Custom>(saved) == home()
  for (part, damaged) in [
    (`"wall"`, `"sky"`),
    (`"wall",`, ""),
    (`"frame":4`, `"frame":3`),
    (`"flings":5`, `"flings":0`),
    (`"rinses":3`, `"rinses":10`),
    ("Home", " "),
  ] {
    expect json.try_decode<Custom>(saved.replace(part, damaged)) is none
  }
}
