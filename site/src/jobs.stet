// The towers that the toy has been hired to clean.
import random
import ./design { Custom, Design, Draft, specks_per_filth }
import ./dirt { Speck }
import ./link { Challenge }
import ./tower { Area, Pane, Spot, Tower, bays_of }

pub data Brief {
  title: Text,
  note: Text,
  draft: Draft,

  // The percentages of the dirt that earn one, two and three stars.
  goals: [Int; 3],
}

// The six towers that come with the game.
pub table Landmark | brief: Brief {
  dewdrop          | dewdrop_house
  pigeon           | pigeon_plaza
  leaky            | leaky_arms
  ledger           | ledger_and_ledge
  zigzag           | zigzag_studios
  soot             | soot_spire
}

pub type Job = landmark(Landmark) | own(Custom) | shared(Challenge)

const dewdrop_house = Brief {
  title: "Dewdrop House",
  note: "An easy first morning. Aim high, and rinse when the feet turn brown.",
  draft: Draft {
    bays: bays_of([
      "......",
      ".2332.",
      ".3443.",
      ".2552.",
      ".3443.",
      ".4334.",
      ".3223.",
      ".2332.",
    ]),
    frame: 4,
    flings: 5,
    rinses: 3,
  },
  goals: [45, 62, 75],
}

const pigeon_plaza = Brief {
  title: "Pigeon Plaza",
  note: "The pigeons fly slantwise. Use spin to follow their trails.",
  draft: Draft {
    bays: bays_of([
      "#6006#",
      "060060",
      "017710",
      "007700",
      "016610",
      "060060",
      "161161",
      "600006",
    ]),
    frame: 4,
    flings: 4,
    rinses: 2,
  },
  goals: [35, 52, 64],
}

const leaky_arms = Brief {
  title: "The Leaky Arms",
  note: "The bucket is empty today. Steer through the running water to rinse on the way down.",
  draft: Draft {
    bays: bays_of([
      "343343",
      "454454",
      "~~44~~",
      "45~~54",
      "554455",
      "~~55~~",
      "45~~54",
      "343343",
    ]),
    frame: 5,
    flings: 6,
    rinses: 0,
  },
  goals: [40, 56, 68],
}

const ledger_and_ledge = Brief {
  title: "Ledger & Ledge",
  note: "The bank is mostly frame. Bend the limbs until each stride lands on glass.",
  draft: Draft {
    bays: bays_of([
      ".3333.",
      "343343",
      "434434",
      "3#44#3",
      "444444",
      "34##43",
      "433334",
      "344443",
    ]),
    frame: 13,
    flings: 6,
    rinses: 3,
  },
  goals: [35, 50, 63],
}

const zigzag_studios = Brief {
  title: "Zigzag Studios",
  note: "The architect leaned on the ruler. A straight route soon runs out of building.",
  draft: Draft {
    bays: bays_of([
      "...454",
      "..4554",
      ".4554.",
      "4554..",
      "4~54..",
      ".4554.",
      "..4554",
      "###454",
    ]),
    frame: 5,
    flings: 6,
    rinses: 3,
  },
  goals: [42, 58, 70],
}

const soot_spire = Brief {
  title: "Soot Spire",
  note: "A century of chimney smoke. Choose your dirt, because it's a long way down.",
  draft: Draft {
    bays: bays_of([
      "..77..",
      "..88..",
      ".7997.",
      ".6~86.",
      "578875",
      "6~78~6",
      "579975",
      "466664",
    ]),
    frame: 7,
    flings: 7,
    rinses: 2,
  },
  goals: [52, 66, 78],
}

pub fn Job.brief(self) -> Brief {
  match self {
    :landmark(landmark) => landmark.brief
    :own(custom) => brief_for(custom, "A tower of your own.")
    :shared(sent) if sent.best > 0 => brief_for(sent.tower, "Score to beat: {sent.best}%.")
    :shared(sent) => brief_for(sent.tower, "A friend's tower.")
  }
}

fn brief_for(custom: Custom, note: Str) -> Brief {
  Brief { title: custom.name, note, draft: custom.design, goals: [40, 55, 70] }
}

// None for a landmark.
pub fn Job.design(self) -> Design? {
  match self {
    :landmark(_) => none
    :own(custom) => custom.design
    :shared(sent) => sent.tower.design
  }
}

// Whether two jobs are the same landmark, or the same design under any name.
pub fn Job.is_like(self, other: Job) -> Bool {
  if @design() is none { self == other } else { @design() == other.design() }
}

// The job's bays, frame, flings and rinses.
pub fn Job.draft(self) -> Draft { @brief().draft }

pub fn Job.tower(self) -> Tower { @draft().tower() }

// A job's dirt is the same every time, so that scores can be compared.
pub fn Job.specks(self) -> List<Speck> {
  match self {
    :landmark(landmark) => {
      var rng = random.new(Int(landmark) + 1)
      var specks = List<Speck>()
      for index, pane in @tower().panes { specks.append(soil(pane, index, edit rng)) }
      specks
    }
    :own(_) | :shared(_) => specks_on(@tower())
  }
}

// The dirt on a tower that a player has built. Each pane has its own seed, so that painting one bay
// moves no speck on another. Links and saved scores rely on this staying just as it is.
pub fn specks_on(building: Tower) -> List<Speck> {
  var specks = List<Speck>()
  for index, pane in building.panes {
    var rng = random.new(pane.glass.top * tower.width + pane.glass.left)
    specks.append(soil(pane, index, edit rng))
  }

  specks
}

fn soil(pane: Pane, index: Int, edit rng: random.Rng) -> List<Speck> {
  blotches = List.filled_by(1 + pane.filth / 3, _ => blotch_in(pane.glass, edit rng))
  List.filled_by(pane.filth * specks_per_filth, n => Speck {
    spot: scatter(blotches[n % blotches.size], pane.glass, edit rng),
    pane: index,
  })
}

fn blotch_in(glass: Area, edit rng: random.Rng) -> (Int, Int) {
  (rng.between(glass.left + 15, glass.right - 15), rng.between(glass.top + 15, glass.bottom - 15))
}

// A place near the middle of a blotch, and clear of the frame.
fn scatter(blotch: (Int, Int), glass: Area, edit rng: random.Rng) -> Spot {
  loop {
    x = blotch.0 + (rng.normal() * 10.0).round().to_int_clamped(-99, 99)
    y = blotch.1 + (rng.normal() * 13.0).round().to_int_clamped(-99, 99)
    if glass.left + 2 < x < glass.right - 2 and glass.top + 2 < y < glass.bottom - 2 {
      return Spot { x: i16(x), y: i16(y) }
    }
  }
}

pub fn Job.stars_for(self, percent: Int) -> Int { @brief().goals.count(goal => percent >= goal) }

pub fn Job.next(self) -> Job? {
  :landmark(landmark) = self else return none
  :landmark(try Landmark.all.get(Int(landmark) + 1))
}
