fn speck(x: i16, y: i16) -> Speck { Speck { spot: Spot { x, y }, pane: 0 } }

const pad = Pad { center: Spot { x: 10, y: 10 }, radius: 5 }

test "a foot picks up the specks under it, out to its very rim" {
  var dirt = Dirt([speck(10, 10), speck(13, 14), speck(14, 14), speck(5, 10), speck(4, 10)])
  dirt.pick_up(2, pad)
  expect dirt.on_glass == [speck(14, 14), speck(4, 10)]
  expect dirt.on_feet == [0, 0, 3, 0, 0]
  expect dirt.cleaned() == 3
}

test "a second foot on the same patch finds nothing" {
  var dirt = Dirt([speck(10, 10), speck(10, 10)])
  dirt.pick_up(0, pad)
  dirt.pick_up(1, pad)
  expect dirt.on_feet == [2, 0, 0, 0, 0]
}

test "a rinse empties one foot, and puts nothing back on the glass" {
  var dirt = Dirt([speck(10, 10), speck(50, 50), speck(90, 90)])
  dirt.pick_up(0, pad)
  dirt.pick_up(4, Pad { center: Spot { x: 50, y: 50 }, radius: 1 })
  dirt.rinse(0)
  expect dirt.on_feet == [0, 0, 0, 0, 1]
  expect dirt.rinsed == 1 and dirt.on_glass == [speck(90, 90)]
}
