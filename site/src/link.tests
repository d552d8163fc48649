import random
import ./drafts { bunker, home }

fn cafe() -> Challenge {
  Challenge { tower: Custom("Café <b> & #1?", home().design), best: 34 }
}

test "a link gives back the design, the name and the best" (seed: Int, typed: Text, best: Percent) {
  var rng = random.new(seed)
  tower = Custom(typed, drafts.at_random(edit rng)) catch _ { home() }
  expect read(write(Challenge { tower, best })) == Challenge { tower, best }
}

test "the longest name fits" {
  challenge = Challenge { tower: Custom("🪣".repeat(24), home().design), best: 100 }
  expect read(write(challenge)) == challenge
}

// If this fails, links that have been sent no longer open.
test "a link is written as it always has been" {
  sent = "01090a0a0a0a0a0b020303020a0a030404030a0a020505020a0a030404030a0a040303040a"
    + "0a030202030a0a020303020a040503220f436166c3a9203c623e20262023313f5229152b"
  expect write(cafe()) == sent and read(sent) == cafe()
}

test "a link that has lost either end, or gained anything, is refused" {
  link = write(cafe())
  for size in 0..link.size {
    expect read(link.first_bytes(size)) is none
    expect read(link.bytes[size + 1..].utf8_lossy()) is none
  }

  for extra in ["0", "00", ".", link] { expect read(link + extra) is none }
}

test "a link with any one character changed is refused" {
  link = write(cafe())
  for at in 0..link.size {
    for other in "0123456789abcdefg-".bytes {
      var changed = link.bytes.list()
      changed[at] = other
      expect (read(changed.utf8_lossy()) is none) == (other != link[at])
    }
  }
}

// Its checksum is right, as it would be if someone had made it by hand.
fn forged(code: [u8] = home().design.code(), best: u8 = 0, name: [u8] = "Home") -> Text {
  seal(concat([[1], code, [best, u8(name.size)], name]))
}

test "a link that's whole, but beyond the rules, is refused" {
  expect read(forged()) == Challenge { tower: home(), best: 0 }
  expect read(forged(best: 101)) is none
  for name in ["", "   ", " Home", "W".repeat(25)] { expect read(forged(name: name)) is none }
  expect read(forged(name: [0xff])) is none
  expect read(forged(code: bunker(:water).code())) is none

  // These are a floating bay, an unknown one, and each setting just past its limits.
  for (at, byte) in [(6, 10), (6, 13), (48, 3), (48, 14), (49, 0), (49, 10), (50, 10)] {
    var code = home().design.code()
    code[at] = u8(byte)
    expect read(forged(code: code)) is none
  }
}

test "no text panics the reader" (text: Text, bytes: List<u8>) {
  expect read(text) is none and read(seal(bytes)) is none
}
