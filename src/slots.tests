// A network that sorts every pattern of two values sorts everything.
test "the network sorts" {
  for bits in 0..1 << lights_per_pin {
    doses: Doses = arrays.filled_by(place => u16((bits >> place) & 1))
    expect sorted(doses)[..].is_sorted()
    expect sorted(doses)[..].count(each => each == 1) == bits.count_ones()
  }
}

test "a sound slot gives each requested light its due" (levels: [driver.Level; 9]) {
  expect sound_slot(arrays.map(levels, driver.dose))
    == Counts { requested: i16(levels.count(level => level > 0)) }
}
