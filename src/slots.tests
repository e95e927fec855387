import sim
import ./driver { Level, Picture }
import ./eye { Eye, due_charge }
import ./wiring { all_lights }

// A network that sorts every pattern of two values sorts everything.
test "the network sorts" {
  for bits in 0..1 << lights_per_pin {
    var doses: Doses = [0; lights_per_pin]
    for place in 0..lights_per_pin { doses[place] = u16((bits >> place) & 1) }
    expect sorted(doses)[..].is_sorted()
    expect sorted(doses)[..].count(each => each == 1) == bits.count_ones()
  }
}

fn doses_for(levels: [Level]) -> Doses {
  var doses: Doses = [0; lights_per_pin]
  for place, level in levels { doses[place] = driver.dose(level) }
  doses
}

test "a sound slot gives each requested light its due" (levels: [driver.Level; 9]) {
  expect sound_slot(doses_for(levels))
    == Counts { requested: i16(levels.count(level => level > 0)) }
}

test "an order has every light once, with a broken one first" (condition: Condition) {
  order = order_for(condition)
  expect Set.of(order[..].flat_map(slot => copy slot[..])).size == all_lights.size
  if condition is :open(broken) | :shorted(broken) { expect all_lights[order[0][0]] == broken }
}

// Ties, darkness and doses that are one tick apart are where rounding could hide a fault.
fn any_picture(levels: [Level; 3]) -> Picture {
  var picture = Picture.dark()
  kinds = 2 + Sim.below(7)
  for light in all_lights {
    choices = [0, levels[0], 1, 9, 255, levels[1], levels[2], u8(Sim.below(256))]
    picture.set(light, sim.one_of(choices[..kinds]))
  }

  picture
}

fn doses_of(picture: Picture, lights: Lights) -> Doses {
  doses_for(lights.map(number => picture.level(all_lights[number])))
}

fn frame_counts(picture: Picture, condition: Condition) -> Counts {
  order = order_for(condition)
  doses = order.map(lights => doses_of(picture, lights))
  var counts = Counts {}
  match condition {
    :healthy => for slot in doses { counts.add(sound_slot(slot)) }
    :open(_) => {
      counts.add(open_slot(doses[0], doses_of(picture, column_of(order))))
      for slot in doses[1..] { counts.add(sound_slot(slot)) }
    }
    :shorted(_) => {
      counts.add(joined_slots(doses[0], doses[1]))
      for slot in doses[2..] { counts.add(leaky_slot(slot)) }
    }
  }

  counts
}

fn plain_counts(picture: Picture, condition: Condition) -> Counts {
  seen = Eye.after_frame(picture, condition)
  charges = all_lights.map(light => (due_charge(picture.level(light)), seen.charge(light)))
  Counts {
    requested: i16(charges.count(((due, _)) => due > 0)),
    wrong: i16(charges.count(((due, received)) => received != due)),
    missing: i16(charges.count(((due, received)) => due > 0 and received == 0)),
    ghosts: i16(charges.count(((due, received)) => due == 0 and received > 0)),
  }
}

test "any picture gets the eye's verdicts" (levels: [Level; 3], broken: Light) {
  picture = any_picture(levels)
  for condition in [Condition.healthy, :open(broken), :shorted(broken)] {
    expect frame_counts(picture, condition) == plain_counts(picture, condition)
  }
}
