import ./design { Draft }
import ./drafts { filled_with }
import ./tower { Bay }

// A pane's dirt depends only on its place, its filth and its frame, so this tries every pane.
test "on any design, each pane has eight specks for each step of filth, all on its glass" {
  (bay, frame) = (Bay.all[each(0..10)], each(4..14))
  building = Draft { ..filled_with(bay), frame }.tower()
  specks = specks_on(building, :by_pane)
  for index in 0..48 {
    expect specks.count(speck => speck.pane == index) == Int(bay) * 8
  }

  for speck in specks {
    expect building.panes[speck.pane].glass.surrounds(speck.spot)
  }
}
