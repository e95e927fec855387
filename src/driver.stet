// The firmware: it turns a picture into timed states of the pins.
//
// A frame has a slot for each pin, in which that pin is high. A slot's lights all start together,
// and each drops out when it has had its dose. While n of them are on, each gets 1/n of the
// current, so that step is held for n times as long.
import ./wiring { Drive, Light, Pin, Pins, has_pin, only, pin_count }

pub const ticks_per_second = 8_000_000
pub const frames_per_second = 100

// Whatever the slots don't use is spent in the dark, so that a light doesn't dim as others come on.
pub const frame_ticks = ticks_per_second / frames_per_second

// How bright a light should look.
pub type Level = u8

pub const full_level = 255

// The percentage of its level that every light runs at.
pub type Brightness = Int where 1 <= it <= full_brightness

pub const full_brightness = 100

// It's rounded up, so that a faint light doesn't go out.
pub fn dimmed(level: Level, brightness: Brightness) -> Level {
  // It's less than one from the exact figure.
  claim (100 * result - level * brightness).abs() < 100
  claim if brightness == 100 { result == level }
  claim (result == 0) == (level == 0)

  u8((Int(level) * brightness).ceil_div(full_brightness))
}

// Turning the brightness down never raises a level, or takes it above one that was higher.
pub proof fn dimming_keeps_order(dimmer: Level, brighter: Level, down: Brightness, up: Brightness) {
  require dimmer <= brighter, down <= up
  claim dimmed(dimmer, down) <= dimmed(brighter, up)
}

// A light's due in each frame, as the ticks that it would need if it had the pin to itself.
pub type Dose = u16 where it <= full_dose

// Ninety of these just fit in a frame.
pub const full_dose = 880

// The eye sees roughly the square root of the light that reaches it. This is the only rounding in
// the driver, so it's the same for every light. It goes up, so that the dimmest level isn't dark.
pub fn dose(level: Level) -> Dose {
  claim (result == 0) == (level == 0)

  u16((Int(level) * Int(level) * full_dose).ceil_div(full_level * full_level))
}

pub proof fn dose_never_falls(dimmer: Level, brighter: Level) {
  require dimmer <= brighter
  claim dose(dimmer) <= dose(brighter)
}

// The level that each light should have, by anode and then cathode.
pub type Picture { pub readonly levels: [[Level; pin_count]; pin_count] }
  claim every pin in 0..pin_count { @levels[pin][pin] == 0 }

pub fn Picture.dark() -> Picture { Picture { levels: [[0; pin_count]; pin_count] } }

pub fn Picture.level(self, light: Light) -> Level { @levels[light.anode][light.cathode] }

pub fn Picture.set(edit self, light: Light, level: Level) {
  @levels[light.anode][light.cathode] = level
}

pub fn Picture.dimmed(self, brightness: Brightness) -> Picture {
  claim every light: Light { result.level(light) == dimmed(@level(light), brightness) }

  if brightness == full_brightness { return self }  // This is only for speed.
  var levels = @levels
  for edit row in levels {
    for edit level in row { level = dimmed(level, brightness) }
  }

  Picture { levels }
}

pub spec fn Picture.dose(self, anode: Pin, cathode: Pin) -> Int {
  opaque

  claim result == dose(@levels[anode][cathode])
  claim 0 <= result <= full_dose and (anode != cathode or result == 0)

  dose(@levels[anode][cathode])
}

// The state of the pins once a slot's lights have had this much: those that are due more are on.
pub spec fn Picture.drive_at(self, high: Pin, given: Int) -> Drive {
  opaque

  require given >= 0
  claim result.high == high
  claim every cathode in 0..pin_count {
    has_pin(result.low, cathode) == (@dose(high, cathode) > given)
  }

  Drive { high, low: @pins_due_more(high, given, pin_count) }
}

spec fn Picture.pins_due_more(self, high: Pin, given: Int, pins: Int) -> Pins {
  require 0 <= pins <= pin_count
  claim every pin in 0..pin_count {
    has_pin(result, pin) == (pin < pins and dose(@levels[high][pin]) > given)
  }

  if pins == 0 { return 0 }
  earlier = @pins_due_more(high, given, pins - 1)
  if dose(@levels[high][pins - 1]) > given { earlier | only(pins - 1) } else { earlier }
}

// How long it takes for this many lights, which share a pin, to get this much more of their doses.
pub fn hold_ticks(lights: Int, more: Dose) -> Int { lights * Int(more) }

// A state of the pins, and how long the timer holds it.
pub data Step { drive: Drive, ticks: Int }

// A slot in progress, which gives its steps one at a time, as a timer's interrupt would ask for
// them.
pub type Slot {
  pub readonly high: Pin,
  pub readonly doses: [Dose; pin_count],  // by cathode
  pub readonly given: Dose = 0,           // what each light that's still on has had so far
}
  claim @doses[@high] == 0

pub fn Picture.slot(self, high: Pin) -> Slot {
  claim result.high == high and result.given == 0
  claim every cathode in 0..pin_count { result.doses[cathode] == dose(@levels[high][cathode]) }

  var doses: [Dose; pin_count] = [0; pin_count]
  for cathode in 0..pin_count { doses[cathode] = dose(@levels[high][cathode]) }
  Slot { high, doses }
}

pub Slot is Iterator {
  fn next(edit self) -> Step? {
    claim never panics  // So no step ever breaks Drive's rule, by making its high pin low.
    claim @high == old @high and @doses == old @doses
    claim if result is none {
      @given == old @given and every due in @doses { due <= @given }
    }

    claim if result is some(step) {
      step.drive.high == @high
        and step.drive.low != 0
        and @given > old @given
        and step.ticks == step.drive.low.count_ones() * (@given - old @given)
        and every cathode in 0..pin_count {
          if has_pin(step.drive.low, cathode) {
            @doses[cathode] >= @given
          } else {
            @doses[cathode] <= old @given
          }
        }
    }

    var low: Pins = 0, smallest: Dose = full_dose
    for cathode in 0..pin_count {
      invariant smallest > @given or low == 0
      invariant every pin in 0..pin_count {
        if pin < cathode and @doses[pin] > @given {
          has_pin(low, pin) and @doses[pin] >= smallest
        } else {
          not has_pin(low, pin)
        }
      }

      if @doses[cathode] > @given {
        low |= only(cathode)
        smallest = min(smallest, @doses[cathode])
      }
    }

    if low == 0 { return none }
    ticks = hold_ticks(low.count_ones(), smallest - @given)
    @given = smallest
    Step { drive: Drive { high: @high, low }, ticks }
  }
}
