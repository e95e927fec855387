// Runs the driver on the simulated circuit, and adds up the flicker as an eye does.
import ./circuit { Condition, flow, pin_current, share_among }
import ./driver { Level, Picture, Step, dose, frame_ticks, full_dose, full_level }
import ./wiring { Drive, Light, Pin, Pins, has_pin, only, pin_count }

part proofs/eye, proofs/faults

// The charge that a healthy light should get in each frame.
pub fn due_charge(level: Level) -> Int { Int(dose(level)) * pin_current }

// The charge that a light does get in a frame, going by `flow` alone.
pub spec fn frame_charge(picture: Picture, condition: Condition, light: Light) -> Int {
  opaque

  claim result >= 0 by { glows_in_frame(picture, condition, light, pin_count) }
  claim (result > 0) == glows_in_slots(picture, condition, light, pin_count) by {
    glows_in_frame(picture, condition, light, pin_count)
  }

  claim if condition is :healthy { result == due_charge(picture.level(light)) } by {
    healthy_frame(picture, light)
  }

  first_slots_charge(picture, condition, light, pin_count)
}

// Whether the current runs through the light at any time in a frame's first slots.
pub spec fn glows_in_slots(
  picture: Picture,
  condition: Condition,
  light: Light,
  slots: Int,
) -> Bool {
  any high in 0..min(slots, pin_count) {
    any given in 0..full_dose { flow(condition, picture.drive_at(high, given)).glows(light) }
  }
}

spec fn first_slots_charge(
  picture: Picture,
  condition: Condition,
  light: Light,
  slots: Int,
) -> Int {
  require 0 <= slots <= pin_count

  if slots == 0 { return 0 }
  first_slots_charge(picture, condition, light, slots - 1)
    + slot_charge(picture, condition, light, slots - 1, full_dose)
}

// By the time that the slot has given this much of its doses, one tick's worth at a time.
spec fn slot_charge(
  picture: Picture,
  condition: Condition,
  light: Light,
  high: Pin,
  given: Int,
) -> Int {
  if given <= 0 { return 0 }
  slot_charge(picture, condition, light, high, given - 1)
    + tick_charge(condition, picture.drive_at(high, given - 1), light)
}

// To give one tick of dose, a drive is held for a tick for each light that it asks for.
spec fn tick_charge(condition: Condition, drive: Drive, light: Light) -> Int {
  opaque
  flow(condition, drive).through(light) * drive.low.count_ones()
}

// What has passed through each light since the eye began to look.
pub type Eye {
  // by anode and then cathode
  charges: [[Int; pin_count]; pin_count] = [[0; pin_count]; pin_count],
  pub readonly ticks: Int = 0,
}
  // Charge takes time.
  claim @ticks >= 0
  claim every light: Light {
    charge = @charges[light.anode][light.cathode]
    charge == 0 or (charge > 0 and @ticks > 0)
  }

pub fn Eye.new() -> Eye { Eye {} }

pub fn Eye.after_frame(picture: Picture, condition: Condition) -> Eye {
  claim result.ticks == frame_ticks
  claim every light: Light {
    result.charge(light) == frame_charge(picture, condition, light)
  }

  var eye = Eye.new()
  eye.watch_frame(picture, condition)
  eye
}

pub fn Eye.charge(self, light: Light) -> Int { @charges[light.anode][light.cathode] }

// Scans one frame of the picture on a brooch that's in this condition.
pub fn Eye.watch_frame(edit self, picture: Picture, condition: Condition) {
  claim never allocates
  claim @ticks == old @ticks + frame_ticks
  claim every light: Light {
    @charge(light) == (old self).charge(light) + frame_charge(picture, condition, light)
  }

  claim if condition is :healthy {
    every light: Light {
      @charge(light) == (old self).charge(light) + due_charge(picture.level(light))
    }
  }

  frame_end = @ticks + frame_ticks
  for high in 0..pin_count { @watch_slot(picture, high, condition) }

  if @ticks < frame_end { @ticks = frame_end }  // The driver rests until the next frame is due.
}

const longest_slot = (pin_count - 1) * full_dose

fn Eye.watch_slot(edit self, picture: Picture, high: Pin, condition: Condition) {
  claim @ticks <= old @ticks + longest_slot
  claim every light: Light {
    @charge(light)
      == (old self).charge(light) + slot_charge(picture, condition, light, high, full_dose)
  }

  var slot = picture.slot(high)
  loop {
    invariant @ticks <= old @ticks + (pin_count - 1) * slot.given
    invariant every light: Light {
      @charge(light)
        == (old self).charge(light) + slot_charge(picture, condition, light, high, slot.given)
    }

    spec from = slot.given
    step = slot.next() else {
      proof steady_drive(picture, condition, Drive { high, low: 0 }, from, full_dose)
      return
    }

    proof steady_drive(picture, condition, step.drive, from, slot.given)
    @watch_step(step, condition)
  }
}

fn Eye.watch_step(edit self, step: Step, condition: Condition) {
  proved require step.ticks >= 0
  claim @ticks == old @ticks + step.ticks
  claim every light: Light {
    @charge(light)
      == (old self).charge(light) + flow(condition, step.drive).through(light) * step.ticks
  }

  current = flow(condition, step.drive)
  charge = current.share() * step.ticks
  match current {
    :direct(anodes, cathodes) => add_charge(edit @charges, anodes, cathodes, charge)
    :detour(around, via) => {
      add_charge(edit @charges, only(around.anode), via, charge)
      add_charge(edit @charges, via, only(around.cathode), charge)
    }
  }

  @ticks += step.ticks
}

// Adds to the light from each of the anodes to each of the cathodes.
fn add_charge(
  edit charges: [[Int; pin_count]; pin_count],
  anodes: Pins,
  cathodes: Pins,
  charge: Int,
) {
  claim every anode in 0..pin_count {
    every cathode in 0..pin_count {
      charges[anode][cathode]
        == (old charges)[anode][cathode]
          + if has_pin(anodes, anode) and has_pin(cathodes, cathode) { charge } else { 0 }
    }
  }

  for anode in 0..pin_count {
    if has_pin(anodes, anode) { add_to_row(edit charges[anode], cathodes, charge) }
  }
}

fn add_to_row(edit row: [Int; pin_count], cathodes: Pins, charge: Int) {
  claim every cathode in 0..pin_count {
    row[cathode] == (old row)[cathode] + if has_pin(cathodes, cathode) { charge } else { 0 }
  }

  for cathode in 0..pin_count {
    row[cathode] += if has_pin(cathodes, cathode) { charge } else { 0 }
  }
}

// How bright the light looks, on the scale of levels. Only a light that got nothing is at 0, and
// one that gets a broken neighbor's current can be above the full level.
pub fn Eye.apparent_level(self, light: Light) -> Int {
  claim never panics
  claim result >= 0 and (result == 0) == (@charge(light) == 0)

  charge = @charge(light)
  if charge == 0 { return 0 }
  fraction = F64(charge) / F64(@ticks) * F64(frame_ticks) / F64(full_dose * pin_current)
  level = (fraction.sqrt() * F64(full_level)).round().to_int() else panic("no time has passed")
  max(level, 1)
}

// These two are the spec's promises about a healthy brooch, from the picture through to the eye.
pub proof fn only_requested_lights_come_on(picture: Picture, light: Light) {
  claim if looks(picture, light) returns seen { (seen > 0) == (picture.level(light) > 0) }
}

pub proof fn equal_levels_look_alike(
  picture: Picture,
  light: Light,
  other_picture: Picture,
  other_light: Light,
) {
  require picture.level(light) == other_picture.level(other_light)
  claim if looks(picture, light) returns seen {
    if looks(other_picture, other_light) returns other_seen { seen == other_seen }
  }
}

pub proof fn equal_charges_look_alike(eye: Eye, light: Light, other: Eye, other_light: Light) {
  require eye.ticks == other.ticks, eye.charge(light) == other.charge(other_light)
  claim eye.apparent_level(light) == other.apparent_level(other_light)

  unfold Eye.apparent_level
}

pub proof fn broken_diode_gets_nothing(picture: Picture, broken: Light) {
  claim frame_charge(picture, :open(broken), broken) == 0
  claim frame_charge(picture, :shorted(broken), broken) == 0
}

// A picture of a test pattern holds the pins in that one state, and no other.
pub proof fn pattern_glows_as_it_flows(picture: Picture, condition: Condition, pattern: Drive) {
  require every light: Light {
    picture.level(light) == if pattern.asks_for(light) { full_level } else { 0 }
  }

  claim every light: Light {
    (frame_charge(picture, condition, light) != 0) == flow(condition, pattern).glows(light)
  }

  prove every high in 0..pin_count {
    every given in 0..full_dose {
      picture.drive_at(high, given).low == if high == pattern.high { pattern.low } else { 0 }
    }
  } by {
    prove every cathode in 0..pin_count {
      picture.levels[high][cathode]
        == if high == pattern.high and has_pin(pattern.low, cathode) { full_level } else { 0 }
    } by {
      if cathode != high {
        prove picture.level(Light { anode: high, cathode }) == picture.levels[high][cathode]
      }
    }

    wiring.same_pins_are_equal(
      picture.drive_at(high, given).low,
      if high == pattern.high { pattern.low } else { 0 },
    )
  }

  prove picture.drive_at(pattern.high, 0) == pattern
}

fn looks(picture: Picture, light: Light) -> Int {
  Eye.after_frame(picture, :healthy).apparent_level(light)
}
