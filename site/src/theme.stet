// Each job is done at its own time of day, on a tower of its own colors.
import ./jobs { Job }
import ./landmarks { Landmark }

// A pair of colors is for the top and the bottom of a blend.
pub data Theme {
  sky: (Literal, Literal),
  glass: (Literal, Literal),
  sun: Literal,
  cloud: Literal,
  far_city: Literal,
  near_city: Literal,
  frame: Literal,
  stone: Literal,
  is_night: Bool = false,
}

pub fn theme_of(job: Job) -> Theme {
  match job {
    :landmark(landmark) => landmark_theme(landmark)
    else => custom_theme
  }
}

// This is for every tower that a player has built.
pub const custom_theme = Theme {
  sky: ("#58b6e8", "#ffdfe0"),
  glass: ("#93dcf5", "#cdf3ee"),
  sun: "#fff6cf",
  cloud: "#ffffffd9",
  far_city: "#c5cbe4",
  near_city: "#9fabd0",
  frame: "#5a3468",
  stone: "#f2d3b3",
}

fn landmark_theme(landmark: Landmark) -> Theme {
  match landmark {
    :dewdrop => Theme {
      sky: ("#74c3ee", "#ffeccb"),
      glass: ("#8fdcf7", "#c9f1f4"),
      sun: "#fff6cf",
      cloud: "#ffffffd9",
      far_city: "#b9d3e0",
      near_city: "#93b5cc",
      frame: "#2f5673",
      stone: "#e9d9bd",
    }
    :pigeon => Theme {
      sky: ("#3f9ce8", "#cdeeff"),
      glass: ("#8be3e6", "#c4f5e6"),
      sun: "#ffffff",
      cloud: "#ffffffe6",
      far_city: "#a3c9e8",
      near_city: "#7ba7d1",
      frame: "#1f5a5c",
      stone: "#d9dfdc",
    }
    :leaky => Theme {
      sky: ("#6f8599", "#cfdad9"),
      glass: ("#b4d5dd", "#d8ebe6"),
      sun: "#e4eae6",
      cloud: "#dfe7ecd9",
      far_city: "#a3b4ba",
      near_city: "#82969f",
      frame: "#8a4436",
      stone: "#c98468",
    }
    :ledger => Theme {
      sky: ("#5fa8d8", "#ffe0a0"),
      glass: ("#9fdcee", "#dff3e0"),
      sun: "#fff0b8",
      cloud: "#fff7e6d9",
      far_city: "#cfc9b4",
      near_city: "#a9a89f",
      frame: "#4d4a5e",
      stone: "#d8ccb2",
    }
    :zigzag => Theme {
      sky: ("#6a5bb8", "#ffb078"),
      glass: ("#bcc6fa", "#fbd9e4"),
      sun: "#ffe0a3",
      cloud: "#ffc9c2b3",
      far_city: "#c985a0",
      near_city: "#8f6291",
      frame: "#3b2d5c",
      stone: "#e2b9a5",
    }
    :soot => Theme {
      sky: ("#0f1838", "#4b4483"),
      glass: ("#8fb4ea", "#a9c0ec"),
      sun: "#f4f1de",
      cloud: "#8f94c940",
      far_city: "#333566",
      near_city: "#22254d",
      frame: "#1a1d38",
      stone: "#757497",
      is_night: true,
    }
  }
}
