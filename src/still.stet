// A still picture that's given on the command line, and the driver's timing for it.
import ./driver { Picture, frame_ticks }
import ./settings { Setting }
import ./wiring { pin_count, pin_letter, pin_letters }

// If a light is set twice, the later setting wins.
pub fn picture(settings: [Setting]) -> Picture {
  var result = Picture.dark()
  for setting in settings {
    for light in setting.lights { result.set(light, setting.level) }
  }

  result
}

// Lists each step of a frame.
pub fn timing(shown: Picture) -> Text {
  var lines = "ticks  high  low\n", rest = frame_ticks
  for high in 0..pin_count {
    for step in shown.slot(high) {
      lines.add(
        "{"{step.ticks}".pad_start(5)}  {pin_letter(high)}     {pin_letters(step.drive.low)}\n"
      )
      rest -= step.ticks
    }
  }

  lines + "{"{rest}".pad_start(5)}  (all disconnected)"
}
