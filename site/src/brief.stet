// What a job asks of the player.
import ./design { Draft }

pub data Brief {
  title: Text,
  note: Text,
  draft: Draft,

  // The percentages of the dirt that earn one, two and three stars.
  goals: [Int; 3],
}
