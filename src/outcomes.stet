// What a scan should say of a light in a frame. Only claims use this module.
import ./circuit { Condition }
import ./driver { Picture }
import ./eye { due_charge, frame_charge }
import ./wiring { Light, all_lights, light_count }

pub spec type Outcome = exact | uneven | missing | ghost

// It's none for a light that's rightly dark.
pub spec fn outcome(due: Int, received: Int) -> Outcome? {
  if due == 0 {
    return if received == 0 { none } else { :ghost }
  }

  if received == 0 { :missing } else if received == due { :exact } else { :uneven }
}

pub spec fn outcome_in(picture: Picture, condition: Condition, light: Light) -> Outcome? {
  opaque

  outcome(due_charge(picture.level(light)), frame_charge(picture, condition, light))
}

// How many of the brooch's first lights have this outcome.
pub spec fn count_in(picture: Picture, condition: Condition, kind: Outcome, lights: Int) -> Int {
  require 0 <= lights <= light_count
  claim 0 <= result <= lights

  if lights == 0 { return 0 }
  count_in(picture, condition, kind, lights - 1)
    + Int(outcome_in(picture, condition, all_lights[lights - 1]) == kind)
}

// For a light that glows whenever it's asked to, but may get the wrong amount.
pub spec fn working(dose: Int, is_unfair: Bool) -> Outcome? {
  if is_unfair {
    if dose == 0 { :ghost } else { :uneven }
  } else if dose == 0 {
    none
  } else {
    :exact
  }
}

// The lemmas below give each outcome from the doses alone, with no charges to add up or round.
pub proof fn when_healthy(picture: Picture, light: Light) {
  claim outcome_in(picture, :healthy, light)
    == working(picture.dose(light.anode, light.cathode), false)
}

pub proof fn when_open(picture: Picture, broken: Light, light: Light) {
  dose = picture.dose(light.anode, light.cathode)
  claim outcome_in(picture, :open(broken), light)
    == if light == broken {
      outcome(dose, 0)
    } else {
      working(dose, eye.gets_more(picture, broken, light, driver.full_dose))
    }

  if light == broken {
    eye.broken_diode_gets_nothing(picture, broken)
  } else {
    eye.open_frame(picture, broken, light)
  }
}

pub proof fn when_shorted(picture: Picture, wire: Light, light: Light) {
  dose = picture.dose(light.anode, light.cathode)
  claim outcome_in(picture, :shorted(wire), light)
    == if not wire.touches(light.anode) {
      working(dose, eye.is_leaked_on(picture, wire, light, driver.full_dose))
    } else if wire.touches(light.cathode) {
      outcome(dose, 0)
    } else {
      outcome(
        2 * dose,
        eye.unshorted(picture, wire.anode, wire.cathode, light.cathode, driver.full_dose)
          + eye.unshorted(picture, wire.cathode, wire.anode, light.cathode, driver.full_dose),
      )
    }

  if wire.touches(light.anode) {
    eye.joined_frame(picture, wire, light)
  } else {
    eye.leaky_frame(picture, wire, light)
  }
}
