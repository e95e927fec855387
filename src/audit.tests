import ./wiring { Light }

test "every animation is exact on a healthy brooch" {
  tally = scan(each(Animation.all), 600, :healthy)
  expect tally.exact > 0 and tally == Tally { exact: tally.exact }
}

// AB is alone for the first five frames, and then AC joins it.
test "a fault's effects are counted" {
  broken = Light { anode: 0, cathode: 1 }
  expect scan(:fill, 6, :healthy) == Tally { exact: 7 }
  expect scan(:fill, 6, :open(broken)) == Tally { uneven: 1, missing: 6, ghosts: 5 * 16 }
}
