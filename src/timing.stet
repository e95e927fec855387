// The table of `show --timing`, which has the states that the driver puts the pins in.
import ./driver { Picture, frame_ticks }
import ./wiring { pin_count, pin_letter, pin_letters }

// Lists each step of a frame.
pub fn report(shown: Picture) -> Text {
  var lines = "ticks  high  low\n", rest = frame_ticks
  for high in 0..pin_count {
    for step in shown.slot(high) {
      lines.add(
        "{"{step.ticks}".pad_start(5)}  {pin_letter(high)}     {pin_letters(step.drive.low)}\n"
      )
      rest -= step.ticks
    }
  }

  lines + "{"{rest}".pad_start(5)}  (all disconnected)"
}
