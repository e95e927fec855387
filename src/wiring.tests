test "each ordered pair of pins has one light" {
  expect all_lights.size == 90
  expect Set.of(all_lights).size == 90
  expect "{all_lights[0]} {all_lights[9]} {all_lights[89]}" == "AB BA JI"
}

test "a light's number is its place in the list" (light: Light) {
  expect all_lights[light.number()] == light
}

test "each pin is in exactly one state" (drive: Drive, pin: Pin) {
  states = [pin == drive.high, has_pin(drive.low, pin), has_pin(drive.disconnected(), pin)]
  expect states.count(state => state) == 1
}

test "each_pin visits a set's pins in order" (pins: Pins) {
  var visited = List<Int>()
  each_pin(pins, pin => visited.push(pin))
  expect visited == List.filled_by(pin_count, pin => pin).filter(pin => has_pin(pins, pin))
}

fn named(name: Str) -> Text? {
  lights_named(name).map(lights => lights.map(light => "{light}").join(" "))
}

expect named("cF") == "CF"
expect named("C*") == "CA CB CD CE CF CG CH CI CJ"
expect named("*c") == "AC BC DC EC FC GC HC IC JC"
expect lights_named("all") == all_lights
expect named(each("", "C", "CC", "CK", "CFA", "é")) is none
