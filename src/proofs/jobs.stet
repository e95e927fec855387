// Why the slots that a scan checks, each by its own rule, add up to a frame's true outcomes.
part of slots

// The second of two joined slots is idle, since it's counted with the first.
pub type Rule = sound | open | joined | leaky | idle

// What a scan checks for one slot. The others are the open diode's column, or the joined slot.
pub data Job { rule: Rule, lights: Lights, others: Lights }

pub spec fn job_at(condition: Condition, order: Order, slot: Pin) -> Job {
  lights = order[slot]
  match condition {
    :open(_) if slot == 0 => Job { rule: :open, lights, others: column_of(order) }
    :healthy | :open(_) => Job { rule: :sound, lights, others: lights }
    :shorted(_) if slot == 0 => Job { rule: :joined, lights, others: order[1] }
    :shorted(_) => Job { rule: if slot == 1 { :idle } else { :leaky }, lights, others: lights }
  }
}

pub spec fn Rule.count(self, doses: Doses, others: Doses, kind: Outcome) -> Int {
  opaque

  match self {
    :sound => sound_count(doses, kind)
    :open => open_count(doses, kind) + column_count(others, strays(doses), kind)
    :joined => joined_count(doses, others, kind) + joined_count(others, doses, kind)
    :leaky => leaky_count(doses, kind)
    :idle => 0
  }
}

pub proof fn darkness_counts_nothing(rule: Rule, doses: Doses, others: Doses, kind: Outcome) {
  require every place in 0..lights_per_pin { doses[place] == 0 and others[place] == 0 }
  claim rule.count(doses, others, kind) == 0
}

// The doses of these lights, out of those of all ninety.
pub spec fn pick(frame: [Dose], lights: Lights) -> Doses {
  opaque

  require frame.size == wiring.light_count
  claim every place in 0..lights_per_pin { result[place] == frame[lights[place]] }

  var doses: Doses = [0; lights_per_pin]
  for place in 0..lights_per_pin { doses[place] = frame[lights[place]] }
  doses
}

pub spec fn Job.count(self, frame: [Dose], kind: Outcome) -> Int {
  require frame.size == wiring.light_count

  @rule.count(pick(frame, @lights), pick(frame, @others), kind)
}

pub spec fn are_doses_of(frame: [Dose], picture: Picture) -> Bool {
  frame.size == wiring.light_count and every light: Light {
    frame[light.number()] == picture.dose(light.anode, light.cathode)
  }
}

pub proof fn jobs_count_the_frame(
  frame: [Dose],
  picture: Picture,
  condition: Condition,
  order: Order,
  kind: Outcome,
) {
  require are_doses_of(frame, picture), is_order_for(order, condition)
  claim sum_of_pins(slot => job_at(condition, order, slot).count(frame, kind))
    == outcomes.count_in(picture, condition, kind, wiring.light_count)

  count_by_slots(picture, condition, kind)
  prove every slot in 0..pin_count {
    is_slot_of(pick(frame, order[slot]), picture, condition, slot)
  }

  if condition is :open(broken) {
    (doses, column) = (pick(frame, order[0]), pick(frame, column_of(order)))
    open_row_counts(doses, picture, broken, kind)
    prove every slot in 1..pin_count {
      slot_total(picture, condition, slot, kind)
        == job_at(condition, order, slot).count(frame, kind)
          + if slot == 1 { 0 } else { column_change(column[slot - 1], strays(doses), kind) }
    } by {
      beside_open_counts(pick(frame, order[slot]), doses, picture, broken, slot, kind)
    }

    prove job_at(condition, order, 0).count(frame, kind)
      == open_count(doses, kind) + column_count(column, strays(doses), kind)
  } else if condition is :shorted(wire) {
    (first, second) = (pick(frame, order[0]), pick(frame, order[1]))
    joined_slot_counts(first, second, picture, wire, 0, kind)
    joined_slot_counts(second, first, picture, wire, 1, kind)
    prove every slot in 2..pin_count {
      slot_total(picture, condition, slot, kind)
        == job_at(condition, order, slot).count(frame, kind)
    } by {
      leaky_slot_counts(pick(frame, order[slot]), picture, wire, slot, kind)
    }

    prove job_at(condition, order, 0).count(frame, kind)
      == joined_count(first, second, kind) + joined_count(second, first, kind)
    prove job_at(condition, order, 1).count(frame, kind) == 0
  } else {
    prove every slot in 0..pin_count {
      slot_total(picture, condition, slot, kind)
        == job_at(condition, order, slot).count(frame, kind)
    } by {
      healthy_slot_counts(pick(frame, order[slot]), picture, slot, kind)
    }
  }
}

spec fn is_slot_of(doses: Doses, picture: Picture, condition: Condition, slot: Pin) -> Bool {
  every place in 0..lights_per_pin {
    light = light_at(condition, slot, place)
    doses[place] == picture.dose(light.anode, light.cathode)
  }
}

proof fn healthy_slot_counts(doses: Doses, picture: Picture, slot: Pin, kind: Outcome) {
  require is_slot_of(doses, picture, :healthy, slot)
  claim slot_total(picture, :healthy, slot, kind) == sound_count(doses, kind)

  prove every place in 0..lights_per_pin {
    outcome_in(picture, :healthy, light_at(:healthy, slot, place)) == working(doses[place], false)
  } by {
    // With no fault, a light's own dose decides its outcome.
    outcomes.when_healthy(picture, light_at(:healthy, slot, place))
  }
}

proof fn strays_in_picture(doses: Doses, picture: Picture, broken: Light) {
  require is_slot_of(doses, picture, :open(broken), 0)
  claim doses[0] == picture.dose(broken.anode, broken.cathode)
  claim strays(doses) == every cathode in 0..pin_count {
    cathode == broken.cathode or picture.dose(broken.anode, cathode) < doses[0]
  }

  pins_are_shuffled(:open(broken))
  prove every slot in 1..pin_count {
    picture.dose(broken.anode, pin_at(:open(broken), slot)) == doses[slot - 1]
  }
}

proof fn open_row_counts(doses: Doses, picture: Picture, broken: Light, kind: Outcome) {
  condition = Condition.open(broken)

  require is_slot_of(doses, picture, condition, 0)

  claim slot_total(picture, condition, 0, kind) == open_count(doses, kind)

  strays_in_picture(doses, picture, broken)
  prove every place in 0..lights_per_pin {
    outcome_in(picture, condition, light_at(condition, 0, place))
      == if place == 0 {
        outcome(doses[0], 0)
      } else {
        raised(doses[place], doses[0], strays(doses))
      }
  } by {
    outcomes.when_open(picture, broken, light_at(condition, 0, place))
  }
}

proof fn beside_open_counts(
  doses: Doses,
  open_row: Doses,
  picture: Picture,
  broken: Light,
  slot: Pin,
  kind: Outcome,
) {
  condition = Condition.open(broken)

  require slot > 0,
    is_slot_of(doses, picture, condition, slot),
    is_slot_of(open_row, picture, condition, 0)

  claim slot_total(picture, condition, slot, kind)
    == sound_count(doses, kind)
      + if slot == 1 { 0 } else { column_change(doses[1], strays(open_row), kind) }

  strays_in_picture(open_row, picture, broken)
  prove every place in 0..lights_per_pin {
    outcome_in(picture, condition, light_at(condition, slot, place))
      == working(doses[place], slot > 1 and place == 1 and strays(open_row))
  } by {
    outcomes.when_open(picture, broken, light_at(condition, slot, place))
  }
}

proof fn joined_slot_counts(
  own: Doses,
  other: Doses,
  picture: Picture,
  wire: Light,
  slot: Pin,
  kind: Outcome,
) {
  condition = Condition.shorted(wire)

  require slot < 2,
    is_slot_of(own, picture, condition, slot),
    is_slot_of(other, picture, condition, 1 - slot)

  claim slot_total(picture, condition, slot, kind) == joined_count(own, other, kind)

  prove every place in 0..lights_per_pin {
    outcome_in(picture, condition, light_at(condition, slot, place)) == joined(own, other, place)
  } by {
    outcomes.when_shorted(picture, wire, light_at(condition, slot, place))
  }
}

proof fn leaky_slot_counts(doses: Doses, picture: Picture, wire: Light, slot: Pin, kind: Outcome) {
  condition = Condition.shorted(wire)

  require slot >= 2, is_slot_of(doses, picture, condition, slot)

  claim slot_total(picture, condition, slot, kind) == leaky_count(doses, kind)

  prove every place in 0..lights_per_pin {
    outcome_in(picture, condition, light_at(condition, slot, place)) == leaked(doses, place)
  } by {
    outcomes.when_shorted(picture, wire, light_at(condition, slot, place))
  }
}
