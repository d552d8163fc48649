// Sending a tower as a link, and opening one that has been sent.
import browser
import router
import widgets/dialog
import widgets/toasts
import ./address
import ./design { Custom }
import ./game
import ./hiring
import ./link { Challenge }
import ./my_towers

// `is_copied` is none until the browser has answered.
data Outgoing { challenge: Challenge, url: Text, is_copied: Bool? = none }

var outgoing: Outgoing? = none

pub action share(tower: Custom) {
  restart if running

  challenge = Challenge { tower, best: game.scores.best_at(:own(tower)) }
  url = "{window.origin}/#{link.write(challenge)}"
  @outgoing = Outgoing { challenge, url }
  is_copied = await Clipboard.write(url)
  if edit @outgoing is some(shown) { shown.is_copied = is_copied }
}

pub view ShareDialog() {
  if @outgoing is some(shown) {
    <dialog.Dialog class="share light" aria-label="Share" on.close={@outgoing = none}>
      <h2>"Share “" <bdi>{shown.challenge.tower.name}</bdi> "”"</h2>
      <p role="status">
        match shown.is_copied {
          some(true) => "The link is copied. "
          some(false) => "This browser wouldn't copy the link, so copy it from here. "
          none => {}
        }
        if shown.challenge.best > 0 {
          "Your friend will have your {shown.challenge.best}% to beat."
        } else {
          "You have no score here yet, so there's none to beat."
        }
      </p>
      <input
        id="link"
        aria-label="Link"
        readonly
        autofocus
        value={shown.url}
        on.focus={document.element("input#link").select()}
      />
      <footer><button class="primary" on.click={@outgoing = none}>"Done"</button></footer>
    </dialog.Dialog>
  }
}

// This runs as the page opens, and again if a link is pasted over its address.
task open_link {
  restart on router.fragment()

  sent = router.fragment()
  if sent.is_empty() or sent == address.link_on_show() { return }
  if link.read(sent) is some(challenge) { return hiring.take_job(:shared(challenge)) }
  toasts.show("That link is damaged. Ask for it again.", kind: :error, duration: 15s)
  address.update()
}

// This is only drawn for a friend's tower.
pub view KeepButton() {
  if game.shift.job is :shared(sent) {
    <button class="keep" disabled={my_towers.is_loading} on.click={keep(sent.tower)}>"Keep"</button>
  }
}

// A design that's there already is left as it is, under the name that the player gave it.
fn keep(tower: Custom) {
  my_towers.save(tower) catch refusal {
    return toasts.show(refusal.reason(), kind: if refusal is :full { :error } else { :info })
  }

  toasts.show("It's now in My towers.", kind: :success)
}
