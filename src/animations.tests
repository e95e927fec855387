import ./wiring { all_lights }

fn levels(animation: Animation, frame: Size) -> List<Level> {
  picture = animation.picture(frame)
  all_lights.map(light => picture.level(light))
}

test "each animation uses every light, and moves" {
  animation = each(Animation.all)
  frames = List.filled_by(60, n => levels(animation, 10 * n))
  for index in 0..all_lights.size { expect frames.any(frame => frame[index] > 0) }
  expect frames.any(frame => frame != frames[0])
}

test "the swarm starts scattered and falls into step" {
  expect Set.of(levels(:swarm, 150)).size > 10
  expect levels(:swarm, 7 * round_frames + 12) == List.filled(90, u8(255))
}

test "an animation can run for any length of time" (animation: Animation, frame: Size) {
  expect levels(animation, frame).size == 90
}
