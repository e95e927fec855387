// Lemmas that add up the charge in a slot and in a frame.
part of eye

// A step that holds one drive while no light drops out is the same as its ticks one by one.
proof fn steady_drive(picture: Picture, condition: Condition, drive: Drive, from: Int, to: Int) {
  require 0 <= from <= to
  require every cathode in 0..pin_count {
    due = dose(picture.levels[drive.high][cathode])
    if has_pin(drive.low, cathode) { due >= to } else { due <= from }
  }

  claim drive.low.count_ones() * (to - from) <= (pin_count - 1) * (to - from)
  claim every light: Light {
    slot_charge(picture, condition, light, drive.high, to)
      == slot_charge(picture, condition, light, drive.high, from)
        + flow(condition, drive).through(light) * (drive.low.count_ones() * (to - from))
  }

  decreases to - from

  if from < to {
    steady_drive(picture, condition, drive, from, to - 1)
    wiring.same_pins_are_equal(picture.drive_at(drive.high, to - 1).low, drive.low)
  }
}

proof fn healthy_tick(drive: Drive, light: Light) {
  claim tick_charge(:healthy, drive, light) == if drive.asks_for(light) { pin_current } else { 0 }

  if drive.low != 0 {
    prove 1 <= drive.low.count_ones() <= 9 by bits
    prove only(drive.high).count_ones() == 1 by bits
    prove flow(:healthy, drive).share() * drive.low.count_ones() == pin_current by {
      cases drive.low.count_ones()
    }
  }
}

proof fn healthy_slot(picture: Picture, light: Light, high: Pin, given: Int) {
  require given >= 0
  claim slot_charge(picture, :healthy, light, high, given)
    == if light.anode == high {
      min(Int(dose(picture.level(light))), given) * pin_current
    } else {
      0
    }

  if given > 0 {
    healthy_slot(picture, light, high, given - 1)
    healthy_tick(picture.drive_at(high, given - 1), light)
  }
}

proof fn healthy_frame(picture: Picture, light: Light) {
  claim first_slots_charge(picture, :healthy, light, pin_count) == due_charge(picture.level(light))

  prove every slots in 0..=pin_count {
    first_slots_charge(picture, :healthy, light, slots)
      == if light.anode < slots { due_charge(picture.level(light)) } else { 0 }
  } by {
    if slots > 0 { healthy_slot(picture, light, slots - 1, full_dose) }
  }
}

proof fn glows_in_tick(condition: Condition, drive: Drive, light: Light) {
  claim tick_charge(condition, drive, light) >= 0
  claim (tick_charge(condition, drive, light) > 0) == flow(condition, drive).glows(light)

  if flow(condition, drive).glows(light) {
    prove drive.low != 0
    prove drive.low.count_ones() >= 1 by bits
    circuit.a_glow_has_current(flow(condition, drive), light)
  }
}

proof fn glows_in_slot(
  picture: Picture,
  condition: Condition,
  light: Light,
  high: Pin,
  until: Int,
) {
  require until >= 0
  claim slot_charge(picture, condition, light, high, until) >= 0
  claim (slot_charge(picture, condition, light, high, until) > 0)
    == any given in 0..until { flow(condition, picture.drive_at(high, given)).glows(light) }

  if until > 0 {
    glows_in_slot(picture, condition, light, high, until - 1)
    glows_in_tick(condition, picture.drive_at(high, until - 1), light)
  }
}

proof fn glows_in_frame(picture: Picture, condition: Condition, light: Light, slots: Int) {
  require 0 <= slots <= pin_count
  claim first_slots_charge(picture, condition, light, slots) >= 0
  claim (first_slots_charge(picture, condition, light, slots) > 0)
    == glows_in_slots(picture, condition, light, slots)

  if slots > 0 {
    glows_in_frame(picture, condition, light, slots - 1)
    glows_in_slot(picture, condition, light, slots - 1, full_dose)
  }
}
