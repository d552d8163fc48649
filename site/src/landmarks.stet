// The six towers that come with the game. The table of bays in tower.stet gives the marks.
import ./brief { Brief }
import ./design { Draft }
import ./tower { bays_of }

// A landmark's place in this table seeds its dirt, and its best score is saved under its name.
pub table Landmark | brief: Brief {
  dewdrop          | dewdrop_house
  pigeon           | pigeon_plaza
  leaky            | leaky_arms
  ledger           | ledger_and_ledge
  zigzag           | zigzag_studios
  soot             | soot_spire
}

const dewdrop_house = Brief {
  title: "Dewdrop House",
  note: "An easy first morning. Aim high, and rinse when the feet turn brown.",
  draft: Draft {
    bays: bays_of([
      "......",
      ".2332.",
      ".3443.",
      ".2552.",
      ".3443.",
      ".4334.",
      ".3223.",
      ".2332.",
    ]),
    frame: 4,
    flings: 5,
    rinses: 3,
  },
  goals: [45, 62, 75],
}

const pigeon_plaza = Brief {
  title: "Pigeon Plaza",
  note: "The pigeons fly slantwise. Use spin to follow their trails.",
  draft: Draft {
    bays: bays_of([
      "#6006#",
      "060060",
      "017710",
      "007700",
      "016610",
      "060060",
      "161161",
      "600006",
    ]),
    frame: 4,
    flings: 4,
    rinses: 2,
  },
  goals: [35, 52, 64],
}

const leaky_arms = Brief {
  title: "The Leaky Arms",
  note: "The bucket is empty today. Steer through the running water to rinse on the way down.",
  draft: Draft {
    bays: bays_of([
      "343343",
      "454454",
      "~~44~~",
      "45~~54",
      "554455",
      "~~55~~",
      "45~~54",
      "343343",
    ]),
    frame: 5,
    flings: 6,
    rinses: 0,
  },
  goals: [40, 56, 68],
}

const ledger_and_ledge = Brief {
  title: "Ledger & Ledge",
  note: "The bank is mostly frame. Bend the limbs until each stride lands on glass.",
  draft: Draft {
    bays: bays_of([
      ".3333.",
      "343343",
      "434434",
      "3#44#3",
      "444444",
      "34##43",
      "433334",
      "344443",
    ]),
    frame: 13,
    flings: 6,
    rinses: 3,
  },
  goals: [35, 50, 63],
}

const zigzag_studios = Brief {
  title: "Zigzag Studios",
  note: "The architect leaned on the ruler. A straight route soon runs out of building.",
  draft: Draft {
    bays: bays_of([
      "...454",
      "..4554",
      ".4554.",
      "4554..",
      "4~54..",
      ".4554.",
      "..4554",
      "###454",
    ]),
    frame: 5,
    flings: 6,
    rinses: 3,
  },
  goals: [42, 58, 70],
}

const soot_spire = Brief {
  title: "Soot Spire",
  note: "A century of chimney smoke. Choose your dirt, because it's a long way down.",
  draft: Draft {
    bays: bays_of([
      "..77..",
      "..88..",
      ".7997.",
      ".6~86.",
      "578875",
      "6~78~6",
      "579975",
      "466664",
    ]),
    frame: 7,
    flings: 7,
    rinses: 2,
  },
  goals: [52, 66, 78],
}
