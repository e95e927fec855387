// Why two flows that light the same diodes are equal.
part of circuit

// Of the ways to write down a set of glows, `flow` only ever uses one.
spec fn is_tidy(current: Flow, drive: Drive) -> Bool {
  match current {
    :direct(anodes, cathodes) => current == no_flow
      or (has_pin(anodes, drive.high) and cathodes != 0 and anodes & cathodes == 0)
    :detour(around, via) => around.anode == drive.high
      and drive.low == only(around.cathode)
      and via == drive.disconnected()
  }
}

proof fn flow_is_tidy(condition: Condition, drive: Drive) {
  claim is_tidy(flow(condition, drive), drive)

  if flow(condition, drive) is :direct(anodes, cathodes) { prove anodes & cathodes == 0 by bits }
}

spec fn glows_between(current: Flow, anode: Pin, cathode: Pin) -> Bool {
  anode != cathode and current.glows(Light { anode, cathode })
}

proof fn tidy_flows_differ(a: Flow, b: Flow, drive: Drive) {
  require is_tidy(a, drive), is_tidy(b, drive)
  require every light: Light { a.glows(light) == b.glows(light) }
  claim a == b

  prove every anode in 0..pin_count {
    every cathode in 0..pin_count {
      glows_between(a, anode, cathode) == glows_between(b, anode, cathode)
    }
  }

  if a is :direct(anodes, cathodes) and b is :direct(other_anodes, other_cathodes) {
    prove every anode in 0..pin_count {
      every cathode in 0..pin_count {
        (has_pin(anodes, anode) and has_pin(cathodes, cathode))
          == (has_pin(other_anodes, anode) and has_pin(other_cathodes, cathode))
      }
    }

    prove anodes == other_anodes and cathodes == other_cathodes by bits
  } else {
    detour_is_not_direct(a, b, drive)
    detour_is_not_direct(b, a, drive)
  }
}

proof fn detour_is_not_direct(a: Flow, b: Flow, drive: Drive) {
  require is_tidy(a, drive), is_tidy(b, drive)
  require every light: Light { a.glows(light) == b.glows(light) }
  claim not (a is :detour(_, _) and b is :direct(_, _))

  if a is :detour(around, via) and b is :direct(anodes, cathodes) {
    between = if around.anode != 0 and around.cathode != 0 {
      0
    } else if around.anode != 1 and around.cathode != 1 {
      1
    } else {
      2
    }

    prove b.glows(Light { anode: between, cathode: around.cathode })
  }
}
