import ./samples { ab, ac, bc, cb, picture_of }
import ./wiring { all_lights }

test "a light looks as it would alone, whatever else is on" (levels: [Level; 90]) {
  eye = Eye.after_frame(picture_of(levels), :healthy)
  for index, light in all_lights {
    alone = Eye.after_frame(picture_of([levels[index]]), :healthy)
    expect eye.apparent_level(light) == alone.apparent_level(ab)
    expect (eye.apparent_level(light) == 0) == (levels[index] == 0)
  }
}

test "a light looks like its level, within one tick of the timer" {
  level = u8(each(0..256))
  eye = Eye.after_frame(picture_of([level; 90]), :healthy)
  ideal_ticks = (F64(level) / 255.0).powi(2) * 880.0
  expect eye.ticks == frame_ticks
  for light in all_lights {
    expect (F64(eye.charge(light)) / F64(pin_current) - ideal_ticks).abs() < 1.0
    expect 0 <= eye.apparent_level(light) - Int(level) <= 8
  }
}

test "a light that's on in one frame of four looks half as bright" {
  var eye = Eye.after_frame(picture_of([255]), :healthy)
  for _ in 0..3 { eye.watch_frame(Picture.dark(), :healthy) }
  expect eye.apparent_level(ab) == 128
}

test "an open diode makes faint ghosts, or brightens the rest of its slot" {
  alone = Eye.after_frame(picture_of([255]), :open(ab))
  expect [ab, ac, cb, bc].map(light => alone.apparent_level(light)) == [0, 90, 90, 0]
  shared = Eye.after_frame(picture_of([255, 255]), :open(ab))
  expect [ab, ac, cb, bc].map(light => shared.apparent_level(light)) == [0, 361, 0, 0]
}

test "a shorted diode splits a light with its ghost" {
  eye = Eye.after_frame(picture_of([0, 255]), :shorted(ab))
  expect [ab, ac, cb, bc].map(light => eye.apparent_level(light)) == [0, 180, 0, 180]
}

test "matches a plain sum over the steps" (levels: [Level; 90], condition: Condition) {
  picture = picture_of(levels)
  steps = List.filled_by(pin_count, high => picture.slot(high).list()).join([])
  eye = Eye.after_frame(picture, condition)
  for light in all_lights {
    expected = steps.sum(step => {
      current = flow(condition, step.drive)
      if current.glows(light) { current.share() * step.ticks } else { 0 }
    })

    expect eye.charge(light) == expected
  }
}
