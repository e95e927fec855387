// The electrical model: where the current goes, for any state of the pins and any single fault.
//
// The high pin supplies a fixed current. It takes the routes to a low pin that cross the fewest
// diodes, since those hold the voltage too low for a longer route to conduct, and it splits evenly
// among them. An open diode conducts nothing. A shorted one is a dark wire that conducts both ways.
import ./wiring { Drive, Light, Pin, Pins, has_pin, only, pin_count }

part proofs/circuit

// The high pin's current, in units that divide evenly among any number of routes that there can be.
pub const pin_current = 5040

pub type Condition = healthy | open(Light) | shorted(Light)

pub Condition is Shown {
  fn text(self) -> Text {
    match self {
      :healthy => "healthy"
      :open(light) => "open:{light}"
      :shorted(light) => "short:{light}"
    }
  }
}

pub Condition is FromText {
  misfit = "must be like open:CF or short:CF, with two different pins from A to J"

  fn read(text: Str) -> Condition? {
    match text.cut(':') {
      ("healthy", none) => :healthy
      ("open", some(name)) => :open(try Light.read(name))
      ("short", some(name)) => :shorted(try Light.read(name))
      else => none
    }
  }
}

// Two results of `flow` are equal exactly when they look the same, and diagnosis relies on that.
pub type Flow =
  // Through the light from each of the anodes to each of the cathodes.
  | direct(anodes: Pins, cathodes: Pins)
  // Around an open diode, through two lights in a row, by way of each of the other pins.
  | detour(around: Light, via: Pins)

const no_flow: Flow = :direct(0, 0)

pub fn flow(condition: Condition, drive: Drive) -> Flow {
  if drive.low == 0 { return no_flow }
  match condition {
    :healthy => :direct(only(drive.high), drive.low)
    :open(broken) => flow_with_open(broken, drive)
    :shorted(broken) => flow_with_wire(only(broken.anode) | only(broken.cathode), drive)
  }
}

fn flow_with_open(broken: Light, drive: Drive) -> Flow {
  if not drive.asks_for(broken) { return :direct(only(drive.high), drive.low) }
  others = drive.low & ~only(broken.cathode)
  if others == 0 {
    :detour(broken, drive.disconnected())
  } else {
    :direct(only(drive.high), others)
  }
}

// A wire carries the state of one of its ends to the other.
fn flow_with_wire(ends: Pins, drive: Drive) -> Flow {
  match (has_pin(ends, drive.high), ends & drive.low != 0) {
    (true, true) => no_flow  // The wire takes all of the current.
    (true, false) => :direct(ends, drive.low)
    (false, true) => :direct(only(drive.high), drive.low | ends)
    (false, false) => :direct(only(drive.high), drive.low)
  }
}

pub fn Flow.glows(self, light: Light) -> Bool {
  match self {
    :direct(anodes, cathodes) => has_pin(anodes, light.anode) and has_pin(cathodes, light.cathode)
    :detour(around, via) => (light.anode == around.anode and has_pin(via, light.cathode))
      or (has_pin(via, light.anode) and light.cathode == around.cathode)
  }
}

// The current in each light that glows.
pub fn Flow.share(self) -> Int {
  routes = match self {
    :direct(anodes, cathodes) => anodes.count_ones() * cathodes.count_ones()
    :detour(_, via) => via.count_ones()
  }

  share_among(routes)
}

pub spec fn Flow.through(self, light: Light) -> Int {
  if @glows(light) { @share() } else { 0 }
}

pub fn share_among(routes: Int) -> Int {
  if routes == 0 { 0 } else { pin_current / routes }
}

// Whether the same lights glow on both brooches.
pub spec fn look_alike(a: Condition, b: Condition, drive: Drive) -> Bool {
  every light: Light { flow(a, drive).glows(light) == flow(b, drive).glows(light) }
}

pub proof fn different_flows_look_different(a: Condition, b: Condition, drive: Drive) {
  claim look_alike(a, b, drive) == (flow(a, drive) == flow(b, drive))

  if look_alike(a, b, drive) {
    flow_is_tidy(a, drive)
    flow_is_tidy(b, drive)  // Each is then the one way to write down its glows.
    tidy_flows_differ(flow(a, drive), flow(b, drive), drive)
  }
}

pub proof fn a_glow_has_current(current: Flow, light: Light) {
  require current.glows(light)
  claim current.share() > 0
}

pub proof fn healthy_brooch_has_no_ghosts(drive: Drive, light: Light) {
  claim flow(:healthy, drive).glows(light) == drive.asks_for(light)
}

pub proof fn broken_diode_stays_dark(broken: Light, drive: Drive) {
  claim not flow(:open(broken), drive).glows(broken)
  claim not flow(:shorted(broken), drive).glows(broken)
}
