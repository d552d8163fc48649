fn speck(x: i16, y: i16) -> Speck { Speck { spot: Spot { x, y }, pane: 0 } }

const pad = Pad { center: Spot { x: 10, y: 10 }, radius: 5 }

test "a foot picks up the specks under it, out to its very rim" {
  var dirt = Dirt([speck(10, 10), speck(13, 14), speck(14, 14), speck(5, 10), speck(4, 10)])
  dirt.pick_up(2, pad)
  expect dirt.on_glass == [speck(14, 14), speck(4, 10)]
  expect dirt.on_feet == [0, 0, 3, 0, 0]
  expect dirt.cleaned() == 3
}

test "a second foot on the same patch finds nothing" {
  var dirt = Dirt([speck(10, 10), speck(10, 10)])
  dirt.pick_up(0, pad)
  dirt.pick_up(1, pad)
  expect dirt.on_feet == [2, 0, 0, 0, 0]
}

test "a rinse empties one foot, and puts nothing back on the glass" {
  var dirt = Dirt([speck(10, 10), speck(50, 50), speck(90, 90)])
  dirt.pick_up(0, pad)
  dirt.pick_up(4, Pad { center: Spot { x: 50, y: 50 }, radius: 1 })
  dirt.rinse(0)
  expect dirt.on_feet == [0, 0, 0, 0, 1]
  expect dirt.rinsed == 1 and dirt.on_glass == [speck(90, 90)]
}

const far_off = Pad { center: Spot { x: 90, y: 90 }, radius: 1 }

// The first foot has picked up `count` specks elsewhere, and `specks` are on the glass.
fn carrying(count: Int, specks: List<Speck>) -> Dirt {
  var dirt = Dirt(specks + List.filled(count, speck(90, 90)))
  dirt.pick_up(0, far_off)
  dirt
}

test "a foot that's short of room takes the nearest, then the higher, then the one to the left" {
  (right, left, above, below) = (speck(13, 10), speck(7, 10), speck(10, 7), speck(10, 11))
  specks: List<Speck> = [right, left, above, below]
  for (count, taken) in [(96, 4), (97, 3), (98, 2), (99, 1), (100, 0)] {
    var dirt = carrying(count, specks)
    dirt.pick_up(0, pad)
    expect dirt.on_glass == specks[..4 - taken] and dirt.on_feet == [100, 0, 0, 0, 0]
  }
}

test "what a full foot leaves is there for another, or for itself after a rinse" {
  var dirt = carrying(99, [speck(10, 10), speck(10, 10), speck(10, 10)])
  dirt.pick_up(0, pad)
  var rinsed = copy dirt
  dirt.pick_up(1, pad)
  expect dirt.on_feet == [100, 2, 0, 0, 0]
  rinsed.rinse(0)
  rinsed.pick_up(0, pad)
  expect rinsed.on_feet == [2, 0, 0, 0, 0]
}

// These are close together, so that many specks tie.
type Offset = Int where -5 <= it <= 5
type Room = Int where 0 <= it <= 12

test "a foot takes the same specks as sorting them would give it" (
  offsets: List<(Offset, Offset)>,
  room: Room,
) {
  specks = offsets.map(((x, y)) => speck(i16(10 + x), i16(10 + y)))
  covered = offsets.filter(((x, y)) => x * x + y * y <= 25)
  in_order = covered.sorted_by(((x, y)) => (x * x + y * y, y, x))
  var left = copy specks
  for (x, y) in in_order.first_items(room) {
    left.remove(left.find(speck(i16(10 + x), i16(10 + y))) else panic("it was on the glass"))
  }

  var dirt = carrying(100 - room, specks)
  dirt.pick_up(0, pad)
  expect dirt.on_glass == left and dirt.on_feet[0] == 100 - room + min(room, covered.size)
}
