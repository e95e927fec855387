import ./wiring { Light }

test "every animation is exact on a healthy brooch" {
  tally = scan(each(Animation.all), 600, :healthy)
  expect tally.exact > 0 and tally == Tally { exact: tally.exact }
}

// AB is alone for the first five frames, and then AC joins it.
test "a fault's effects are counted" {
  broken = Light { anode: 0, cathode: 1 }
  expect scan(:fill, 6, :healthy) == Tally { exact: 7 }
  expect scan(:fill, 6, :open(broken)) == Tally { uneven: 1, missing: 6, ghosts: 5 * 16 }
}

test "a scan matches the plain one, wherever it stops in a batch or a round" {
  animation = each(Animation.all)
  frames = each(0, 1, 31, 32, 33, 249, 250, 251, 322, 440, 481, 550, 551, 2900)
  broken = Light { anode: 2, cathode: 5 }
  condition: Condition = each(:healthy, :open(broken), :shorted(broken))
  expect scan(animation, frames, condition) == plain_scan(animation, frames, condition)
}

test "a scan matches the plain one, whichever diode is broken" {
  animation = each(Animation.all)
  broken = each(all_lights)
  condition: Condition = each(:open(broken), :shorted(broken))
  expect scan(animation, 480, condition) == plain_scan(animation, 480, condition)
}

test "a scan that's shared among cores matches the plain one" {
  animation: Animation = each(:swarm, :fill)
  frames = rounds_per_piece * Int(animation.round_frames()) + each(0, 300)
  condition: Condition = :shorted(Light { anode: 9, cathode: 0 })
  expect scan(animation, frames, condition) == plain_scan(animation, frames, condition)
}
