// How each kind of fault changes a light's charge: in a tick, then in a slot, and then in a frame.
part of eye

// What a light would have had on a healthy brooch.
spec fn fair_charge(picture: Picture, light: Light, high: Pin, given: Int) -> Int {
  if light.anode == high { min(picture.dose(high, light.cathode), given) * pin_current } else { 0 }
}

// A frame's charge comes from two slots at most.
proof fn two_slots(picture: Picture, condition: Condition, light: Light, first: Pin, second: Pin) {
  require every high in 0..pin_count {
    high == first or high == second or slot_charge(picture, condition, light, high, full_dose) == 0
  }

  claim frame_charge(picture, condition, light)
    == slot_charge(picture, condition, light, first, full_dose)
      + if first == second { 0 } else { slot_charge(picture, condition, light, second, full_dose) }

  prove every slots in 0..=pin_count {
    first_slots_charge(picture, condition, light, slots)
      == (if first < slots { slot_charge(picture, condition, light, first, full_dose) } else { 0 })
        + if first != second and second < slots {
          slot_charge(picture, condition, light, second, full_dose)
        } else {
          0
        }
  }
}

// What a route gets in a tick of dose, when the driver has this many lights on.
proof fn shares(lights: Int) {
  require 1 <= lights < pin_count
  claim lights == 1 or share_among(lights - 1) * lights > pin_current
  claim 0 < share_among(lights + 1) * lights < pin_current
  claim lights == 9 or share_among(2 * lights) * lights == pin_current / 2
}

// Whether an open diode has sent extra current through this other light. It does so if they're on
// together, or if the light is on a detour and the broken one outlasts the rest of its slot.
pub spec fn gets_more(picture: Picture, broken: Light, light: Light, given: Int) -> Bool {
  lasts = min(picture.dose(broken.anode, broken.cathode), given)
  strays = every cathode in 0..pin_count {
    cathode == broken.cathode or picture.dose(broken.anode, cathode) < lasts
  }

  if light.anode == broken.anode {
    strays or (lasts > 0 and picture.dose(light.anode, light.cathode) > 0)
  } else {
    strays and light.cathode == broken.cathode
  }
}

proof fn open_tick(broken: Light, drive: Drive, light: Light) {
  require light != broken

  fair = if drive.asks_for(light) { pin_current } else { 0 }
  is_on_detour = drive.low == only(broken.cathode)
    and (light.anode == broken.anode or light.cathode == broken.cathode)
  claim tick_charge(:open(broken), drive, light) >= fair
  claim (tick_charge(:open(broken), drive, light) > fair)
    == (drive.asks_for(broken) and (drive.asks_for(light) or is_on_detour))

  healthy_tick(drive, light)
  glows_in_tick(:open(broken), drive, light)
  others = drive.low & ~only(broken.cathode)
  if not drive.asks_for(broken) {} else if drive.low == only(broken.cathode) {} else {
    prove others != 0 and others.count_ones() == drive.low.count_ones() - 1 by bits
    prove 2 <= drive.low.count_ones() <= 9 and only(drive.high).count_ones() == 1 by bits
    prove flow(:open(broken), drive) == :direct(only(drive.high), others)
    prove flow(:open(broken), drive).glows(light) == drive.asks_for(light)
  }
}

proof fn open_slot(picture: Picture, broken: Light, light: Light, high: Pin, given: Int) {
  require light != broken, given >= 0

  charge = slot_charge(picture, :open(broken), light, high, given)
  claim charge >= fair_charge(picture, light, high, given)
  claim (charge > fair_charge(picture, light, high, given))
    == (high == broken.anode and gets_more(picture, broken, light, given))

  if given > 0 {
    drive = picture.drive_at(high, given - 1)
    open_slot(picture, broken, light, high, given - 1)
    open_tick(broken, drive, light)
    prove (drive.low == only(broken.cathode))
      == every pin in 0..pin_count { has_pin(drive.low, pin) == (pin == broken.cathode) } by bits
  }
}

pub proof fn open_frame(picture: Picture, broken: Light, light: Light) {
  require light != broken

  due = picture.dose(light.anode, light.cathode) * pin_current
  claim frame_charge(picture, :open(broken), light) >= due
  claim (frame_charge(picture, :open(broken), light) > due)
    == gets_more(picture, broken, light, full_dose)

  prove every high in 0..pin_count {
    high == light.anode
      or high == broken.anode
      or slot_charge(picture, :open(broken), light, high, full_dose) == 0
  } by {
    open_slot(picture, broken, light, high, full_dose)
  }

  two_slots(picture, :open(broken), light, light.anode, broken.anode)
  open_slot(picture, broken, light, light.anode, full_dose)
  open_slot(picture, broken, light, broken.anode, full_dose)
}

// How much of a light's dose comes after the wire to the other end has stopped taking the current.
pub spec fn unshorted(
  picture: Picture,
  high: Pin,
  other_end: Pin,
  cathode: Pin,
  given: Int,
) -> Int {
  max(min(picture.dose(high, cathode), given) - picture.dose(high, other_end), 0)
}

spec fn other_end(wire: Light, end: Pin) -> Pin {
  if end == wire.anode { wire.cathode } else { wire.anode }
}

proof fn joined_tick(wire: Light, drive: Drive, light: Light) {
  require wire.touches(drive.high)

  is_lit = not has_pin(drive.low, other_end(wire, drive.high))
    and wire.touches(light.anode)
    and has_pin(drive.low, light.cathode)
  claim tick_charge(:shorted(wire), drive, light) == if is_lit { pin_current / 2 } else { 0 }

  ends = only(wire.anode) | only(wire.cathode)
  wire_ends(wire, drive.low)
  prove flow(:shorted(wire), drive).glows(light) == is_lit
  if is_lit {
    prove flow(:shorted(wire), drive) == :direct(ends, drive.low)
    prove flow(:shorted(wire), drive).share() == share_among(2 * drive.low.count_ones())
    shares(drive.low.count_ones())
  }
}

proof fn wire_ends(wire: Light, low: Pins) {
  ends = only(wire.anode) | only(wire.cathode)
  (has_anode, has_cathode) = (has_pin(low, wire.anode), has_pin(low, wire.cathode))
  claim ends.count_ones() == 2 by bits
  claim every pin in 0..pin_count { has_pin(ends, pin) == wire.touches(pin) } by bits
  claim (ends & low != 0) == (has_anode or has_cathode) by bits
  claim if has_anode and has_cathode { low | ends == low } by bits
  claim if has_anode != has_cathode { (low | ends).count_ones() == low.count_ones() + 1 } by bits
  claim if low != 0 and ends & low == 0 { 1 <= low.count_ones() <= 8 } by bits
}

proof fn joined_slot(picture: Picture, wire: Light, light: Light, high: Pin, given: Int) {
  require wire.touches(high), given >= 0
  claim slot_charge(picture, :shorted(wire), light, high, given)
    == if wire.touches(light.anode) {
      unshorted(picture, high, other_end(wire, high), light.cathode, given) * (pin_current / 2)
    } else {
      0
    }

  if given > 0 {
    joined_slot(picture, wire, light, high, given - 1)
    joined_tick(wire, picture.drive_at(high, given - 1), light)
  }
}

pub proof fn joined_frame(picture: Picture, wire: Light, light: Light) {
  require wire.touches(light.anode)
  claim frame_charge(picture, :shorted(wire), light)
    == (
      unshorted(picture, wire.anode, wire.cathode, light.cathode, full_dose)
        + unshorted(picture, wire.cathode, wire.anode, light.cathode, full_dose)
    ) * (pin_current / 2)

  prove every high in 0..pin_count {
    wire.touches(high) or slot_charge(picture, :shorted(wire), light, high, full_dose) == 0
  } by {
    if not wire.touches(high) { leaky_slot(picture, wire, light, high, full_dose) }
  }

  two_slots(picture, :shorted(wire), light, wire.anode, wire.cathode)
  joined_slot(picture, wire, light, wire.anode, full_dose)
  joined_slot(picture, wire, light, wire.cathode, full_dose)
}

// Whether a light has had current while just one end of the wire was low, so that it was unfair.
pub spec fn is_leaked_on(picture: Picture, wire: Light, light: Light, given: Int) -> Bool {
  (one, other) = (picture.dose(light.anode, wire.anode), picture.dose(light.anode, wire.cathode))
  one != other
    and given > min(one, other)
    and (wire.touches(light.cathode) or picture.dose(light.anode, light.cathode) > min(one, other))
}

proof fn leaky_tick(wire: Light, drive: Drive, light: Light) {
  require not wire.touches(drive.high)

  charge = tick_charge(:shorted(wire), drive, light)
  leaks = has_pin(drive.low, wire.anode) != has_pin(drive.low, wire.cathode)
  is_lit =
    drive.asks_for(light) or (leaks and light.anode == drive.high and wire.touches(light.cathode))
  claim if not is_lit {
    charge == 0
  } else if leaks {
    0 < charge < pin_current
  } else {
    charge == pin_current
  }

  ends = only(wire.anode) | only(wire.cathode)
  wire_ends(wire, drive.low)
  if leaks {
    prove 1 <= drive.low.count_ones() <= 9 and only(drive.high).count_ones() == 1 by bits
    prove flow(:shorted(wire), drive) == :direct(only(drive.high), drive.low | ends)
    prove flow(:shorted(wire), drive).glows(light) == is_lit
    prove flow(:shorted(wire), drive).share() == share_among(drive.low.count_ones() + 1)
    shares(drive.low.count_ones())
  } else {
    healthy_tick(drive, light)
  }
}

// The light at the wire's dimmer end only ever gains, and the others only ever lose.
proof fn leaky_slot(picture: Picture, wire: Light, light: Light, high: Pin, given: Int) {
  require not wire.touches(high), given >= 0

  charge = slot_charge(picture, :shorted(wire), light, high, given)
  fair = fair_charge(picture, light, high, given)
  is_dimmer_end = wire.touches(light.cathode)
    and picture.dose(high, light.cathode) < picture.dose(high, other_end(wire, light.cathode))
  claim if is_dimmer_end {
    charge >= fair
  } else {
    0 <= charge <= fair and (charge > 0) == (fair > 0)
  }

  claim (charge != fair) == (light.anode == high and is_leaked_on(picture, wire, light, given))

  if given > 0 {
    leaky_slot(picture, wire, light, high, given - 1)
    leaky_tick(wire, picture.drive_at(high, given - 1), light)
  }
}

pub proof fn leaky_frame(picture: Picture, wire: Light, light: Light) {
  require not wire.touches(light.anode)

  charge = frame_charge(picture, :shorted(wire), light)
  due = picture.dose(light.anode, light.cathode) * pin_current
  claim due == 0 or charge > 0
  claim (charge != due) == is_leaked_on(picture, wire, light, full_dose)

  prove every high in 0..pin_count {
    high == light.anode or slot_charge(picture, :shorted(wire), light, high, full_dose) == 0
  } by {
    if wire.touches(high) {
      joined_slot(picture, wire, light, high, full_dose)
    } else {
      leaky_slot(picture, wire, light, high, full_dose)
    }
  }

  two_slots(picture, :shorted(wire), light, light.anode, light.anode)
  leaky_slot(picture, wire, light, light.anode, full_dose)
}
