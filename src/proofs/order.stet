// Why the slots of an order, between them, count each of a frame's lights once.
part of slots

// The pin that's high in this slot of `order_for`.
spec fn pin_at(condition: Condition, slot: Pin) -> Pin {
  opaque

  if condition is :open(broken) | :shorted(broken) {
    second = if broken.cathode == 0 { broken.anode } else { broken.cathode }
    swapped(swapped(slot, 1, second), 0, broken.anode)
  } else {
    slot
  }
}

spec fn swapped(pin: Pin, one: Pin, other: Pin) -> Pin {
  if pin == one { other } else if pin == other { one } else { pin }
}

proof fn pins_are_shuffled(condition: Condition) {
  claim every slot in 0..pin_count {
    every earlier in 0..slot { pin_at(condition, slot) != pin_at(condition, earlier) }
  }

  claim every pin in 0..pin_count {
    any slot in 0..pin_count { pin_at(condition, slot) == pin }
  }

  claim if condition is :open(broken) | :shorted(broken) {
    pin_at(condition, 0) == broken.anode and pin_at(condition, 1) == broken.cathode
  }
}

spec fn light_at(condition: Condition, slot: Pin, place: Int) -> Light {
  require 0 <= place < lights_per_pin

  pins_are_shuffled(condition)
  Light {
    anode: pin_at(condition, slot),
    cathode: pin_at(condition, if place < slot { place } else { place + 1 }),
  }
}

pub spec fn is_order_for(order: Order, condition: Condition) -> Bool {
  every slot in 0..pin_count {
    every place in 0..lights_per_pin {
      order[slot][place] == light_at(condition, slot, place).number()
    }
  }
}

pub spec fn sum_of_pins(term: fn(Pin) -> Int) -> Int {
  term(0) + term(1) + term(2) + term(3) + term(4) + term(5) + term(6) + term(7) + term(8) + term(9)
}

proof fn places_skip_their_pin(term: fn(Pin) -> Int, pin: Pin) {
  claim sum_of_pins(term)
    == term(pin) + sum_of_places(place => if 0 <= place < lights_per_pin {
      term(if place < pin { place } else { place + 1 })
    } else {
      0
    })
}

proof fn swap_keeps_sum(term: fn(Pin) -> Int, one: Pin, other: Pin) {
  claim sum_of_pins(pin => term(swapped(pin, one, other))) == sum_of_pins(term)
}

proof fn shuffle_keeps_sum(term: fn(Pin) -> Int, condition: Condition) {
  claim sum_of_pins(slot => term(pin_at(condition, slot))) == sum_of_pins(term)

  if condition is :open(broken) | :shorted(broken) {
    swap_keeps_sum(term, 0, broken.anode)
    swap_keeps_sum(
      pin => term(swapped(pin, 0, broken.anode)),
      1,
      if broken.cathode == 0 { broken.anode } else { broken.cathode },
    )
  }
}

spec fn cell_count(
  picture: Picture,
  condition: Condition,
  anode: Pin,
  cathode: Pin,
  kind: Outcome,
) -> Int {
  opaque

  if anode == cathode {
    0
  } else {
    Int(outcome_in(picture, condition, Light { anode, cathode }) == kind)
  }
}

spec fn pin_total(picture: Picture, condition: Condition, anode: Pin, kind: Outcome) -> Int {
  opaque

  sum_of_pins(cathode => cell_count(picture, condition, anode, cathode, kind))
}

proof fn count_by_pins(picture: Picture, condition: Condition, kind: Outcome, pins: Int) {
  require 0 <= pins <= pin_count
  claim outcomes.count_in(picture, condition, kind, lights_per_pin * pins)
    == sum_of_pins(pin => if pin < pins { pin_total(picture, condition, pin, kind) } else { 0 })

  if pins > 0 {
    anode = pins - 1
    count_by_pins(picture, condition, kind, anode)
    wiring.all_lights_are_listed()
    prove every place in 0..lights_per_pin {
      outcomes.count_in(picture, condition, kind, lights_per_pin * anode + place + 1)
        == outcomes.count_in(picture, condition, kind, lights_per_pin * anode + place) + cell_count(
          picture,
          condition,
          anode,
          if place < anode { place } else { place + 1 },
          kind,
        )
    }

    prove pin_total(picture, condition, anode, kind) == sum_of_places(
      place => cell_count(
        picture,
        condition,
        anode,
        if place < anode { place } else { place + 1 },
        kind,
      )
    )
  }
}

spec fn slot_total(picture: Picture, condition: Condition, slot: Pin, kind: Outcome) -> Int {
  opaque

  sum_of_places(
    place => Int(outcome_in(picture, condition, light_at(condition, slot, place)) == kind)
  )
}

proof fn count_by_slots(picture: Picture, condition: Condition, kind: Outcome) {
  claim outcomes.count_in(picture, condition, kind, wiring.light_count)
    == sum_of_pins(slot => slot_total(picture, condition, slot, kind))

  count_by_pins(picture, condition, kind, pin_count)
  shuffle_keeps_sum(anode => pin_total(picture, condition, anode, kind), condition)
  prove every slot in 0..pin_count {
    slot_total(picture, condition, slot, kind)
      == pin_total(picture, condition, pin_at(condition, slot), kind)
  } by {
    slot_is_its_pin(picture, condition, slot, kind)
  }
}

proof fn slot_is_its_pin(picture: Picture, condition: Condition, slot: Pin, kind: Outcome) {
  anode = pin_at(condition, slot)
  claim slot_total(picture, condition, slot, kind) == pin_total(picture, condition, anode, kind)

  shuffle_keeps_sum(cathode => cell_count(picture, condition, anode, cathode, kind), condition)
  prove every place in 0..lights_per_pin {
    Int(outcome_in(picture, condition, light_at(condition, slot, place)) == kind)
      == cell_count(picture, condition, anode, light_at(condition, slot, place).cathode, kind)
  }

  unfold slot_total(picture, condition, slot, kind)
  places_skip_their_pin(
    other => cell_count(picture, condition, anode, pin_at(condition, other), kind),
    slot,
  )
}
