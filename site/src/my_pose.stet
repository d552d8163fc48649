// The pose that the toy is in, and Mine. Both are saved in the browser.
import storage
import ./pose { Pose }
import ./poses { Poses }

// All tabs share Mine, but each has its own toy, which only takes the latest pose as the page
// opens.
live saved = storage.slot("poses", Poses())
pub live mine = @saved.value.mine

// This is for the next fling. Changing it doesn't affect one that's under way.
pub var in_use = @saved.value.latest

pub fn choose(next: Pose) {
  @in_use = next
  @saved.change(it => it.choose(next))
}

// A drag or a key that moves no limb leaves Mine as it was.
pub fn reshape(next: Pose) {
  if next == @in_use { return }
  @in_use = next
  @saved.change(it => it.reshape(next))
}
