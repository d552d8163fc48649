// Designs for the tests to share.
import random
import ./design { Custom, Design, Draft }
import ./tower { Bay, Bays, Tower, bay_count, bays_of }

pub fn draft_of(plan: [Text]) -> Draft {
  Draft { bays: bays_of(plan), frame: 4, flings: 5, rinses: 3 }
}

// The opposite of `bays_of`.
pub fn plan_of(bays: Bays) -> List<Text> {
  bays.chunks(6).map(floor => floor.map(bay => bay.mark).join(""))
}

// A tower whose top left corner has this plan. The rest is sky.
pub fn corner_of_tower(plan: [Text], frame: Int) -> Tower {
  rows = List.filled_by(8, floor => (plan.get(floor) else "").pad_end(6, fill: '.'))
  Tower(bays_of(rows), frame)
}

// Dewdrop House, with a filthy pane that's joined to its top left corner by a wall.
pub fn home() -> Custom {
  plan: List<Text> = [
    "9.....", "#2332.", ".3443.", ".2552.", ".3443.", ".4334.", ".3223.", ".2332.",
  ]
  Custom("Home", draft_of(plan))
}

// All wall, but for the bottom right bay.
pub fn bunker(corner: Bay) -> Draft {
  var draft = Draft { bays: [:wall; bay_count], frame: 4, flings: 1, rinses: 0 }
  draft.bays[bay_count - 1] = corner
  draft
}

pub fn filled_with(bay: Bay) -> Draft {
  Draft { bays: [bay; bay_count], frame: 4, flings: 5, rinses: 3 }
}

// Each is made of just a few kinds of bay, so that some are nearly all water, wall or clean glass.
pub fn at_random(edit rng: random.Rng) -> Design {
  loop {
    kinds = List.filled_by(rng.between(1, 5), _ => Bay.all[rng.below(Bay.all.size)])
    var draft = filled_with(:sky)
    for edit bay in draft.bays { bay = kinds[rng.below(kinds.size)] }
    draft.bays[rng.below(bay_count)] = :glass1
    for place in design.floating(draft.bays) { draft.bays[place] = :sky }
    (frame, flings, rinses) = (4 + rng.below(10), 1 + rng.below(9), rng.below(10))
    if Design.of(Draft { ..draft, frame, flings, rinses }) is some(found) { return found }
  }
}
