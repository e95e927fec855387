// A still picture that's given on the command line, and the driver's timing for it.
import ./driver { Level, Picture, frame_ticks, full_level }
import ./firefly
import ./wiring { Light, lights_named, pin_count, pin_letter, pin_letters }

// Such as CF, CF=128, C*=128 or wings=128.
pub data Setting { lights: List<Light>, level: Level }

pub const setting_advice: LogLine =
  "must be like CF, C*=128, wings=80 or all=40, with pins A to J and a level from 0 to 255"

pub fn Setting.read(text: Str) -> Setting? {
  (name, digits) = text.cut('=')
  level = if digits is some(number) { try u8.of(try number.to_u64()) } else { full_level }
  Setting { lights: try (lights_named(name) else firefly.lights_of_part(name)), level }
}

// If a light is set twice, the later setting wins.
pub fn picture(settings: [Setting]) -> Picture {
  var result = Picture.dark()
  for setting in settings {
    for light in setting.lights { result.set(light, setting.level) }
  }

  result
}

// Lists each step of a frame.
pub fn timing(shown: Picture) -> Text {
  var lines = "ticks  high  low\n", rest = frame_ticks
  for high in 0..pin_count {
    for step in shown.slot(high) {
      lines.add(
        "{"{step.ticks}".pad_start(5)}  {pin_letter(high)}     {pin_letters(step.drive.low)}\n"
      )
      rest -= step.ticks
    }
  }

  lines + "{"{rest}".pad_start(5)}  (all disconnected)"
}
