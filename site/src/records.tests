import ./design { Custom, Draft }
import ./drafts { home }
import ./saves { raw_save_of, save_of }

test "a record only ever goes up, and leaves the others alone" {
  var records = Records {}
  records.note(:landmark(:pigeon), 50)
  records.note(:landmark(:pigeon), 20)
  expect (records.best_at(:landmark(:pigeon)), records.best_at(:landmark(:dewdrop))) == (50, 0)
}

test "the next job is the first one without a star" {
  var records = Records {}
  records.note(:landmark(:dewdrop), 45)
  records.note(:landmark(:pigeon), 34)
  records.note(:landmark(:leaky), 90)
  expect records.next_job() == :landmark(:pigeon)
}

test "a score belongs to a design, and not to its name" {
  var records = Records {}
  records.note(:own(home()), 30)
  expect records.best_at(:own(Custom("dewdrop", home().design))) == 30
  expect records.best_at(:landmark(:dewdrop)) == 0

  draft: Draft = home().design
  var repainted = draft
  repainted.bays[47] = :wall
  for changed in [
    repainted,
    Draft { ..draft, frame: 5 },
    Draft { ..draft, flings: 4 },
    Draft { ..draft, rinses: 2 },
  ] {
    expect records.best_at(:own(Custom("Home", changed))) == 0
  }
}

// What a save might hold in the place of a score.
type Entry =
  | score(Percent)
  | with_point(Percent)
  | fraction(Percent)
  | quoted(Percent)
  | too_high(u64)
  | negative(u64)
  | other(json.Sample)

fn Entry.written(self) -> Text {
  match self {
    :score(percent) => "{percent}"
    :with_point(percent) => "{percent}.0"
    :fraction(percent) => "{percent}.5"
    :quoted(percent) => "\"{percent}.0000000000000000\""
    :too_high(excess) => "{101 + i128(excess)}"
    :negative(debt) => "{-1 - i128(debt)}"
    :other(sample) => "[{sample.tree().json()}]"
  }
}

// The six jobs, and one design.
type Row = Int where 0 <= it <= 6

fn job_in(row: Row) -> Job {
  if row == 6 { :own(home()) } else { :landmark(Landmark.all[row]) }
}

test "each best that can be read is kept, whatever else is in the save" (entries: [(Row, Entry)]) {
  var bests: [Percent; 7] = [0; 7]
  for (row, entry) in entries {
    if entry is :score(percent) | :with_point(percent) { bests[row] = max(bests[row], percent) }
  }

  saved = raw_save_of(entries.map(((row, entry)) => (key_of(job_in(row)), entry.written())))
  found = read(saved) else panic("every best was lost")
  for row, best in bests { expect found.best_at(job_in(row)) == best }
  expect read(json.encode(found)) == found
}

test "a score that's vast, deeply nested or half a character costs no other" {
  bad = each(Text("1e999999999999999999999"), "[".repeat(500) + "]".repeat(500), `"\ud800"`, "null")
  expect read(raw_save_of([("soot", "70"), ("pigeon", bad)])) == read(save_of([("soot", 70)]))
}

test "a save that's cut short, or has no scores, can't be read at all" {
  expect read(each("", `{"best":{"soot":70`, `{"best":[70]}`, "70")) is none
}
