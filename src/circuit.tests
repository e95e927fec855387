import ./samples { ab }
import ./wiring { all_lights, pin_count }

fn glowing(condition: Condition, drive: Drive) -> Text {
  all_lights.filter(light => flow(condition, drive).glows(light)).map(light => "{light}").join(" ")
}

expect glowing(:healthy, Drive { high: 0, low: 0b110 }) == "AB AC"
expect glowing(:open(ab), Drive { high: 0, low: 0b110 }) == "AC"

expect glowing(:open(ab), Drive { high: 0, low: 0b10 })
  == "AC AD AE AF AG AH AI AJ CB DB EB FB GB HB IB JB"

expect glowing(:shorted(ab), Drive { high: 0, low: 0b110 }) == ""
expect glowing(:shorted(ab), Drive { high: 0, low: 0b100 }) == "AC BC"
expect glowing(:shorted(ab), Drive { high: 2, low: 0b1 }) == "CA CB"

// The plain model searches the circuit as a graph, and knows no special cases. It returns the
// current through each diode.
fn plain_currents(condition: Condition, drive: Drive) -> [[Int; pin_count]; pin_count] {
  var routes: List<List<Light>> = []
  for diodes in 0..pin_count {
    collect_routes(condition, drive, drive.high, diodes, [], edit routes)
    if not routes.is_empty() or drive.low == 0 { break }
  }

  var currents = [[0; pin_count]; pin_count]
  for route in routes {
    expect pin_current % routes.size == 0
    for light in route {
      currents[light.anode][light.cathode] += pin_current / routes.size
    }
  }

  currents
}

// Finds each way to reach a low pin from this one by crossing exactly this many working diodes.
fn collect_routes(
  condition: Condition,
  drive: Drive,
  from: Pin,
  diodes: Int,
  so_far: List<Light>,
  edit routes: List<List<Light>>,
) {
  var joined: List<Pin> = [from]
  if condition is :shorted(wire) and wire.anode == from { joined.push(wire.cathode) }
  if condition is :shorted(wire) and wire.cathode == from { joined.push(wire.anode) }
  if diodes == 0 {
    if joined.any(pin => has_pin(drive.low, pin)) { routes.push(so_far) }
    return
  }

  for anode in joined {
    for cathode in 0..pin_count {
      if joined.has(cathode) or condition == :open(Light { anode, cathode }) { continue }
      route = so_far + [Light { anode, cathode }]
      collect_routes(condition, drive, cathode, diodes - 1, route, edit routes)
    }
  }
}

fn expect_plain_currents(condition: Condition, drive: Drive) {
  expected = plain_currents(condition, drive)
  actual = flow(condition, drive)
  for light in all_lights {
    current = if actual.glows(light) { actual.share() } else { 0 }
    expect current == expected[light.anode][light.cathode]
  }
}

test "the flow matches a search of the circuit" (condition: Condition, drive: Drive) {
  expect_plain_currents(condition, drive)
}

test "the flow matches a search of the circuit under every drive" {
  broken = Light { anode: 7, cathode: 2 }
  condition: Condition = each(:healthy, :open(broken), :shorted(broken))
  for high in 0..pin_count {
    for low in 0..1 << pin_count {
      if not has_pin(u16(low), high) {
        expect_plain_currents(condition, Drive { high, low: u16(low) })
      }
    }
  }
}

test "a condition reads back from its name" (condition: Condition) {
  expect Condition.read("{condition}") == condition
}

expect Condition.read(each("", "open", "open:AA", "short:A*", "healthy:AB", "AB")) is none

test "two flows are equal exactly when they look the same" (
  a: Condition,
  b: Condition,
  drive: Drive,
) {
  expect (flow(a, drive) == flow(b, drive)) == (glowing(a, drive) == glowing(b, drive))
}
