// A button that's let go in another window is never reported. So whatever follows a pointer has to
// let go by itself when the player leaves this window.

// This never returns, so it's for a task.
pub fn on_each_blur(let_go: fn()) {
  loop {
    await Window.wait_for(["blur"])
    let_go()
  }
}
