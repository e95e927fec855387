// A level for some lights, as it's written for show or on a line of a cue sheet.
import ./driver { Level, Picture, full_level }
import ./firefly
import ./wiring { Light, lights_named }

// Such as CF, CF=128, C*=128 or wings=128.
pub data Setting { lights: List<Light>, level: Level }

pub const setting_advice: LogLine =
  "must be like CF, C*=128, wings=80 or all=40, with pins A to J and a level from 0 to 255"

pub fn Setting.read(text: Str) -> Setting? {
  (name, digits) = text.cut('=')
  level = if digits is some(number) { try u8.of(try number.to_u64()) } else { full_level }
  Setting { lights: try (lights_named(name) else firefly.lights_of_part(name)), level }
}

// If a light is set twice, the later setting wins.
pub fn picture(settings: [Setting]) -> Picture {
  var result = Picture.dark()
  for setting in settings {
    for light in setting.lights { result.set(light, setting.level) }
  }

  result
}
