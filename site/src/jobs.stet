// A job is a tower to clean: a landmark, one of the player's own, or one that came in a link.
import ./brief { Brief }
import ./design { Custom, Design, Draft }
import ./dirt { Speck }
import ./landmarks { Landmark }
import ./link { Challenge }
import ./soiling
import ./tower { Tower }

pub type Job = landmark(Landmark) | own(Custom) | shared(Challenge)

// The stars of every tower that a player has built.
pub const custom_goals: [Int; 3] = [40, 55, 70]

pub fn Job.brief(self) -> Brief {
  match self {
    :landmark(landmark) => landmark.brief
    :own(custom) => brief_for(custom, "A tower of your own.")
    :shared(sent) if sent.best > 0 => brief_for(sent.tower, "Score to beat: {sent.best}%.")
    :shared(sent) => brief_for(sent.tower, "A friend's tower.")
  }
}

fn brief_for(custom: Custom, note: Str) -> Brief {
  Brief { title: custom.name, note, draft: custom.design, goals: custom_goals }
}

// None for a landmark.
pub fn Job.design(self) -> Design? {
  match self {
    :landmark(_) => none
    :own(custom) => custom.design
    :shared(sent) => sent.tower.design
  }
}

// Whether two jobs are the same landmark, or the same design under any name.
pub fn Job.is_like(self, other: Job) -> Bool {
  if @design() is none { self == other } else { @design() == other.design() }
}

// The job's bays, frame, flings and rinses.
pub fn Job.draft(self) -> Draft { @brief().draft }

pub fn Job.tower(self) -> Tower { @draft().tower() }

// A job's dirt is the same every time, so that scores can be compared.
pub fn Job.specks(self) -> List<Speck> {
  if self is :landmark(landmark) {
    soiling.specks_on(@tower(), :once(Int(landmark) + 1))
  } else {
    soiling.specks_on(@tower(), :by_pane)
  }
}

pub fn Job.stars_for(self, percent: Int) -> Int { @brief().goals.count(goal => percent >= goal) }

pub fn Job.next(self) -> Job? {
  :landmark(landmark) = self else return none
  :landmark(try Landmark.all.get(Int(landmark) + 1))
}
