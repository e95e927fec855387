import ./wiring { Pin, all_lights, pin_count }

fn expect_doses_of_pictures(reel: Reel, slot: Pin) {
  for start in 0..reel.playback.frames by lanes {
    batch = reel.playback.batch(slots.order_for(:healthy)[slot], start)
    for lane in 0..min(lanes, Int(reel.playback.frames - start)) {
      picture = reel.animation.picture(reel.stretch * Int(reel.playback.frames) + Int(start) + lane)
      lights = all_lights.filter(light => light.anode == slot)
      expect batch.nine(0, lane)[..] == lights.map(light => dose(picture.level(light)))
    }
  }
}

test "a reel has the doses of its animation's pictures" (
  built_in: BuiltIn,
  brightness: Brightness,
  stretch: u32,
  slot: Pin,
) {
  animation = Animation {
    source: :built_in(built_in),
    brightness: each(full_brightness, brightness),
  }

  var reel = Reel.new(animation, Int(stretch))
  expect_doses_of_pictures(reel, slot)
  reel.next_stretch()
  expect_doses_of_pictures(reel, slot)
}
