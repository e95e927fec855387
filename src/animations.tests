import ./wiring { all_lights }

fn levels(animation: BuiltIn, frame: Size) -> List<Level> {
  picture = animation.picture(frame)
  all_lights.map(light => picture.level(light))
}

test "each animation uses every light, and moves" {
  animation = each(BuiltIn.all)
  frames = List.filled_by(60, n => levels(animation, 10 * n))
  for index in 0..all_lights.size { expect frames.any(frame => frame[index] > 0) }
  expect frames.any(frame => frame != frames[0])
}

test "the swarm starts scattered and falls into step" {
  expect Set.of(levels(:swarm, 150)).size > 10
  expect levels(:swarm, 7 * 250 + 12) == List.filled(90, u8(255))
}

test "an animation can run for any length of time" (animation: BuiltIn, frame: Size) {
  expect levels(animation, frame).size == 90
}

test "each animation matches its plain formula, through every kind of round" {
  animation = each(BuiltIn.all)
  for frame in 0..3100 {
    expect levels(animation, frame) == plain_levels(animation, frame)
  }
}

test "each animation matches its plain formula at any time" (animation: BuiltIn, frame: Size) {
  expect levels(animation, frame) == plain_levels(animation, frame)
}

// The plain version works out each level straight from the frame's number.
fn plain_levels(animation: BuiltIn, frame: Size) -> List<Level> {
  List.filled_by(90, index => match animation {
    :swarm => plain_swarm(frame, index)
    :flight => plain_flight(frame, firefly.spots[index])
    :ripple => plain_ripple(frame, firefly.spots[index])
    :fill => if frame % 550 >= 5 * index { 200 } else { 0 }
  })
}

fn plain_flash(age: Int, rise: Int, fade: Int) -> Level {
  if age < 0 or age >= rise + fade { return 0 }
  u8(if age < rise { 255 * age / rise } else { 255 * (rise + fade - age) / fade })
}

fn plain_swarm(frame: Size, index: Size) -> Level {
  (round, age) = (frame / 250, frame % 250)
  current = plain_flash(age - plain_delay(round, index), 12, 60)
  if round == 0 { return current }
  max(current, plain_flash(age + 250 - plain_delay(round - 1, index), 12, 60))
}

fn plain_delay(round: Size, index: Size) -> Int {
  var hash = (u64(round) *% 0x9e37_79b9_7f4a_7c15) +% u64(index)
  for _ in 0..2 { hash = (hash ^ (hash >> 29)) *% 0xbf58_476d_1ce4_e5b9 }
  Int(hash >> 56) * [250, 250, 250, 180, 110, 50, 15, 0, 0, 80, 170][round % 11] / 256
}

fn plain_flight(frame: Size, spot: Spot) -> Level {
  match spot.part {
    :head | :body => 50
    :wing => plain_flash((frame - 4 * (spot.column - 8).abs()).floor_mod(60), 8, 30)
    :lantern => max(30, plain_flash((frame - 6 * spot.row).floor_mod(240), 50, 150))
  }
}

fn plain_ripple(frame: Size, spot: Spot) -> Level {
  (down, across) = (spot.row - 10, spot.column - 8)
  plain_flash((frame - (144 * (down * down + across * across)).isqrt()).floor_mod(110), 10, 45)
}
