// The brooch's ten pins, the ninety lights between them, and the states that the pins can be put
// in.

pub const pin_count = 10

// People know the pins as A to J.
pub type Pin = Int where 0 <= it < pin_count

pub fn pin_letter(pin: Pin) -> Char { Char(u8('A' + pin)) }

// A set of pins, with a bit for each.
pub type Pins = u16 where it < 1 << pin_count

pub const all_pins: Pins = (1 << pin_count) - 1

pub fn only(pin: Pin) -> Pins { u16(1) << pin }

pub fn has_pin(pins: Pins, pin: Pin) -> Bool { (pins >> pin) & 1 == 1 }

pub proof fn same_pins_are_equal(a: Pins, b: Pins) {
  require every pin in 0..pin_count { has_pin(a, pin) == has_pin(b, pin) }
  claim a == b by bits
}

// Such as "B C F".
pub fn pin_letters(pins: Pins) -> Text {
  var letters = List<Text>()
  each_pin(pins, pin => letters.push("{pin_letter(pin)}"))
  letters.join(" ")
}

pub inline fn each_pin(pins: Pins, visit: fn(Pin)) {
  var remaining = pins
  while remaining != 0 {
    visit(remaining.trailing_zeros())
    remaining &= remaining - 1  // This clears the lowest bit that's set.
  }
}

// A diode, which glows when current runs from its anode to its cathode. Its name is their two
// letters, so CF glows when C is high and F is low.
pub data Light { anode: Pin, cathode: Pin } where anode != cathode

pub spec fn Light.touches(self, pin: Pin) -> Bool { pin == @anode or pin == @cathode }

pub Light is Shown {
  fn text(self) -> Text {
    claim result.size == 2 and result[0] == 'A' + @anode and result[1] == 'A' + @cathode

    "{pin_letter(@anode)}{pin_letter(@cathode)}"
  }
}

pub Light is FromText {
  fn read(text: Str) -> Light? {
    all_lights.first_where(light => text.equals_no_case_ascii("{light}"))
  }
}

// Reads a light's name, in which * can stand for any pin, or "all".
pub fn lights_named(name: Str) -> List<Light>? {
  if name.equals_no_case_ascii("all") { return all_lights }
  [anode, cathode] = name.bytes else return none
  named =
    all_lights.filter(light => names_pin(anode, light.anode) and names_pin(cathode, light.cathode))
  if named.is_empty() { none } else { named }
}

fn names_pin(letter: u8, pin: Pin) -> Bool {
  letter == '*' or Char(letter.upper_ascii()) == pin_letter(pin)
}

pub const lights_per_pin = pin_count - 1
pub const light_count = pin_count * lights_per_pin

// A light's place in `all_lights`.
pub type LightNumber = Int where 0 <= it < light_count

pub fn Light.number(self) -> LightNumber {
  @anode * lights_per_pin + if @cathode < @anode { @cathode } else { @cathode - 1 }
}

// Every light, from AB to JI.
pub const all_lights: List<Light> = list_lights()

pub proof fn all_lights_are_listed() {
  claim all_lights.size == light_count
  claim every light: Light { all_lights[light.number()] == light }
  claim every number in 0..light_count { all_lights[number].number() == number }
}

fn list_lights() -> List<Light> {
  var lights = List<Light>()
  for anode in 0..pin_count {
    for cathode in 0..pin_count {
      if anode != cathode { lights.push(Light { anode, cathode }) }
    }
  }

  lights
}

// The state of all ten pins: one is high, some are low, and the rest are disconnected.
pub data Drive { high: Pin, low: Pins } where not has_pin(low, high)

pub fn Drive.disconnected(self) -> Pins { all_pins & ~(@low | only(@high)) }

// Whether the drive is meant to turn this light on.
pub fn Drive.asks_for(self, light: Light) -> Bool {
  light.anode == @high and has_pin(@low, light.cathode)
}

pub fn Drive.lights(self) -> List<Light> {
  claim every light: Light { result.has(light) == @asks_for(light) }

  proof all_lights_are_listed()
  all_lights.filter(light => @asks_for(light))
}
