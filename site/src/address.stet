// The page's address holds a link only while that link's tower is on show. So a reload comes back
// to that tower, and a link that was turned down can be opened again.
import router
import ./game
import ./link

// This is empty unless the tower came from a link.
pub fn link_on_show() -> Text {
  if game.shift.job is :shared(challenge) { link.write(challenge) } else { "" }
}

pub fn update() {
  shown = link_on_show()
  if router.fragment() == shown { return }
  if shown.is_empty() { router.replace("/") } else { router.replace("/#{shown}") }
}
