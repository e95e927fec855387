// Drives one slot of one frame and checks its lights, as src/driver, src/circuit and src/eye do
// between them, but in 16 bits and with no branch, so that many frames can run side by side.
//
// Once a slot's doses are sorted, it always has nine steps, with nine lights on and then eight, and
// so on. A step between two equal doses takes no time.
//
// Keep loops out of these functions. The compiler would try to vectorize each one, in place of the
// loop over frames that's around them.
import ./circuit { Condition, pin_current, share_among }
import ./driver { Dose, Picture, hold_ticks }
import ./outcomes { Outcome, outcome, outcome_in, working }
import ./wiring { Light, LightNumber, Pin, lights_per_pin, pin_count }

part proofs/slots, proofs/order, proofs/jobs

// Charge is counted in eighths of a tick at the pin's whole current.
const eighths = 8

// For the lights of one slot.
pub type Doses = [Dose; lights_per_pin]

// The lights that share a pin.
pub type Lights = [LightNumber; lights_per_pin]

// By slot, and then by place in the slot.
pub type Order = [Lights; pin_count]

// The circuit treats all pins alike, so a scan can take them in any order. It takes a broken
// diode's anode first and its cathode second, which puts a fault's effects in fixed places.
pub fn order_for(condition: Condition) -> Order {
  claim is_order_for(result, condition)

  var pins: [Pin; pin_count] = [0; pin_count]
  for pin in 0..pin_count { pins[pin] = pin }
  if condition is :open(broken) | :shorted(broken) {
    pins.swap(0, broken.anode)
    pins.swap(1, if broken.cathode == 0 { broken.anode } else { broken.cathode })
  }

  prove every slot in 0..pin_count { pins[slot] == pin_at(condition, slot) }
  proof pins_are_shuffled(condition)

  var numbers: Order = [[0; lights_per_pin]; pin_count]
  for slot, anode in pins {
    for place in 0..lights_per_pin {
      cathode = pins[if place < slot { place } else { place + 1 }]
      numbers[slot][place] = Light { anode, cathode }.number()
    }
  }

  numbers
}

// The lights that end at the second pin, starting with the broken one.
pub fn column_of(order: Order) -> Lights {
  claim every place in 1..lights_per_pin { result[place] == order[place + 1][1] }

  var column: Lights = [order[0][0]; lights_per_pin]
  for slot in 2..pin_count { column[slot - 1] = order[slot][1] }
  column
}

pub data Counts {
  requested: i16 = 0,
  wrong: i16 = 0,  // got anything but its due, which includes the next two
  missing: i16 = 0,
  ghosts: i16 = 0,
}

pub spec fn Counts.of(self, kind: Outcome) -> Int {
  match kind {
    :exact => @requested - @wrong + @ghosts
    :uneven => @wrong - @missing - @ghosts
    :missing => @missing
    :ghost => @ghosts
  }
}

pub spec fn Counts.is_within(self, limit: Int) -> Bool {
  -limit <= @requested <= limit
    and -limit <= @wrong <= limit
    and -limit <= @missing <= limit
    and -limit <= @ghosts <= limit
}

// No slot counts more than this in a frame.
pub const most_counted = 2 * lights_per_pin + 2

inline fn check(dose: Dose, charge: u16) -> Counts {
  claim every kind: Outcome {
    result.of(kind) == Int(outcome(eighths * dose, charge) == kind)
  }

  Counts {
    ..check_amount(dose, charge),
    missing: one_if((dose != 0) & (charge == 0)),
    ghosts: one_if((dose == 0) & (charge != 0)),
  }
}

// This is enough for a light that conducts just while it's on, since it can't be dark or a ghost.
inline fn check_amount(dose: Dose, charge: u16) -> Counts {
  Counts { requested: one_if(dose != 0), wrong: one_if(charge != eighths * dose) }
}

// For a light that has been checked in its own steps, which were fair, and may get more besides.
inline fn check_extra(dose: Dose, gets_more: Bool) -> Counts {
  Counts { wrong: one_if(gets_more), ghosts: one_if(gets_more & (dose == 0)) }
}

inline fn one_if(condition: Bool) -> i16 {
  if condition { 1 } else { 0 }
}

inline fn Counts.add(edit self, other: Counts) {
  @requested += other.requested
  @wrong += other.wrong
  @missing += other.missing
  @ghosts += other.ghosts
}

inline fn Counts.take_back(edit self, other: Counts) {
  @requested -= other.requested
  @wrong -= other.wrong
  @missing -= other.missing
  @ghosts -= other.ghosts
}

// A slot that no fault touches.
pub inline fn sound_slot(doses: Doses) -> Counts {
  claim result.is_within(most_counted)
  claim every kind: Outcome { result.of(kind) == sound_count(doses, kind) }

  Steps.run(doses, (lights, _) => rates[lights][lights]).check_amounts()
}

// The routes around an open diode, by way of each of the other pins.
const detours = pin_count - 2

// The slot whose first light is open. Its current can also reach lights of other slots, which are
// those that share the open one's cathode. They're listed after it in `column`.
pub inline fn open_slot(doses: Doses, column: Doses) -> Counts {
  claim result.is_within(most_counted)
  claim every kind: Outcome {
    result.of(kind) == open_count(doses, kind) + column_count(column, strays(doses), kind)
  }

  broken = doses[0]
  steps = open_steps(doses)

  // The current only strays while the broken light is the last one on.
  stray = (max(broken, steps.doses[7]) - steps.doses[7]) * rates[1][detours]
  proof sorting_keeps(steps.doses, doses, 0)
  prove (stray != 0) == strays(doses)

  var counts = check_open_row(broken, steps, stray)
  proof open_row_ignores_sorting(steps.doses, doses)
  counts.add(check_column(column, stray != 0))
  counts
}

inline fn open_steps(doses: Doses) -> Steps {
  claim is_sorting_of(result.doses, doses) and result.are_raised_by(doses[0])

  steps = Steps.run(doses, (lights, until) => {
    if until <= doses[0] { rates[lights][lights - 1] } else { rates[lights][lights] }
  })

  proof sorting_keeps(steps.doses, doses, 0)
  prove every place in 0..lights_per_pin { steps.is_raised_by(doses[0], place) }
  steps
}

inline fn check_open_row(broken: Dose, steps: Steps, stray: u16) -> Counts {
  proved require is_rising(steps.doses), is_among(broken, steps.doses), steps.are_raised_by(broken)
  proved require stray == max(broken - steps.doses[7], 0)
  claim result.is_within(lights_per_pin + 2)
  claim every kind: Outcome {
    result.of(kind) == row_count(steps.doses, broken, stray != 0, kind)
  }

  var counts = check(broken, 0)
  each_place(place => {
    spec before = counts
    counts.add(check(steps.doses[place], steps.charges[place] + stray))
    prove every kind: Outcome {
      counts.of(kind)
        == before.of(kind)
          + Int(outcome(eighths * steps.doses[place], steps.charges[place] + stray) == kind)
    }
  })

  prove every place in 0..lights_per_pin {
    outcome(eighths * steps.doses[place], steps.charges[place] + stray)
        == raised(steps.doses[place], broken, stray != 0)
      or (stray != 0 and place == 8)
  }

  prove if stray == 0 {
    outcome(eighths * broken, steps.charge_until(broken)) == raised(broken, broken, false)
  }

  prove if stray != 0 {
    steps.doses[8] == broken and steps.charge_until(broken) == steps.charges[8]
  }

  counts.take_back(check(broken, steps.charge_until(broken) + stray))
  counts
}

inline fn check_column(column: Doses, gets_more: Bool) -> Counts {
  claim result.is_within(lights_per_pin)
  claim every kind: Outcome { result.of(kind) == column_count(column, gets_more, kind) }

  var counts = Counts {}
  each_place(place => {
    if place > 0 { counts.add(check_extra(column[place], gets_more)) }
  })

  counts
}

// The slots of the two pins that a short joins. Each one's first light is shorted out, and while
// that's on the wire takes all of the current. Otherwise both slots' lights share it.
pub inline fn joined_slots(first: Doses, second: Doses) -> Counts {
  claim result.is_within(most_counted)
  claim every kind: Outcome {
    result.of(kind) == joined_count(first, second, kind) + joined_count(second, first, kind)
  }

  (first_steps, second_steps) = (joined_steps(first), joined_steps(second))
  var counts = check(first[0], 0)
  counts.add(check(second[0], 0))
  prove every kind: Outcome {
    counts.of(kind) == Int(joined(first, second, 0) == kind) + Int(joined(second, first, 0) == kind)
  }

  each_place(place => {
    if place > 0 {
      charge = first_steps.charge_until(first[place]) + second_steps.charge_until(second[place])
      spec before = counts
      counts.add(check(first[place], charge))
      counts.add(check(second[place], charge))
      prove every kind: Outcome {
        counts.of(kind)
          == before.of(kind)
            + Int(joined(first, second, place) == kind)
            + Int(joined(second, first, place) == kind)
      }
    }
  })

  counts
}

inline fn joined_steps(doses: Doses) -> Steps {
  claim every place in 0..lights_per_pin {
    result.charge_until(doses[place]) == eighths / 2 * max(doses[place] - doses[0], 0)
  }

  steps = Steps.run(doses, (lights, until) => if until <= doses[0] {
    0
  } else {
    rates[lights][2 * lights]
  })

  // Once the wire has dropped out, every step gives exactly a half, so nothing is rounded.
  proof sorting_keeps(steps.doses, doses, 0)

  // So each light gets half of the dose that it has left by then.
  prove every place in 0..lights_per_pin {
    steps.charges[place] == eighths / 2 * max(steps.doses[place] - doses[0], 0)
  }

  prove every place in 0..lights_per_pin { is_among(doses[place], steps.doses) } by {
    sorting_keeps(steps.doses, doses, place)
  }

  steps
}

// A slot whose first two lights end at the pins that a short joins. When the dimmer one drops out,
// the wire keeps it on, as an extra route, for as long as the other.
pub inline fn leaky_slot(doses: Doses) -> Counts {
  claim result.is_within(most_counted)
  claim every kind: Outcome { result.of(kind) == leaky_count(doses, kind) }

  (dimmer, brighter) = (min(doses[0], doses[1]), max(doses[0], doses[1]))
  steps = Steps.run(doses, (lights, until) => {
    if (dimmer < until) & (until <= brighter) {
      rates[lights][lights + 1]
    } else {
      rates[lights][lights]
    }
  })

  proof {
    sorting_keeps(steps.doses, doses, 0)
    sorting_keeps(steps.doses, doses, 1)
  }

  prove every place in 0..lights_per_pin {
    (steps.charges[place] != eighths * steps.doses[place])
      == (dimmer < brighter and steps.doses[place] > dimmer)
  }

  prove (steps.charge_until(brighter) != eighths * dimmer) == (dimmer < brighter)
  prove count_above(steps.doses, dimmer) == count_above(doses, dimmer)

  var counts = steps.check_amounts()
  counts.add(check_extra(dimmer, steps.charge_until(brighter) != eighths * dimmer))
  proof leaky_counts(doses, counts)
  counts
}

// A slot's steps, each with the dose of the light that drops out at its end, and the charge that a
// light has had by then. The sorting loses track of which light that is, so one that a fault treats
// differently is first counted with the rest, and its count is then corrected.
type Steps { doses: Doses, charges: [u16; lights_per_pin] }

// The rate is for the step in which this many lights are on, and which lasts until this dose.
inline fn Steps.run(unsorted: Doses, rate_in: fn(Int, Dose) -> u16) -> Steps {
  doses = sorted(unsorted)
  var charges = [u16(0); lights_per_pin], charge: u16 = 0, given: Dose = 0
  each_place(place => {
    charge += (doses[place] - given) * rate_in(lights_per_pin - place, doses[place])
    charges[place] = charge
    given = doses[place]
  })

  Steps { doses, charges }
}

// For one of the slot's own doses.
inline fn Steps.charge_until(self, dose: Dose) -> u16 {
  var charge = @charges[0]
  each_place(place => {
    charge = if @doses[place] <= dose { @charges[place] } else { charge }
  })

  charge
}

inline fn Steps.check_amounts(self) -> Counts {
  var counts = Counts {}
  each_place(place => counts.add(check_amount(@doses[place], @charges[place])))
  counts
}

// What a light gets in a step, for each tick of dose that the step is meant to deliver. It's listed
// by the number of lights that the driver has on, and then the number of routes that the current
// takes.
type Rates = [[u16; most_routes + 1]; lights_per_pin + 1]

const most_routes = 2 * lights_per_pin
const rates = list_rates()

fn list_rates() -> Rates {
  var found: Rates = [[0; most_routes + 1]; lights_per_pin + 1]
  for lights in 1..=lights_per_pin {
    for routes in 0..=most_routes { found[lights][routes] = rate(lights, routes) }
  }

  found
}

// A rate is rounded away from the fair one, so that an unfair step always shows. That can't change
// a verdict: a single fault's unfair steps all push a light the same way, except for the halves
// that joined slots give each other, which aren't rounded.
fn rate(lights: Int, routes: Int) -> u16 {
  charge = share_among(routes) * hold_ticks(lights, 1)
  if charge > pin_current {
    u16((eighths * charge).ceil_div(pin_current))
  } else {
    u16(eighths * charge / pin_current)
  }
}

pub inline fn each_place(visit: fn(Int)) {
  visit(0)
  visit(1)
  visit(2)
  visit(3)
  visit(4)
  visit(5)
  visit(6)
  visit(7)
  visit(8)
}

// A sorting network with the fewest possible comparisons, 25. It sorts the rows and the columns of
// a square, which leaves just the diagonals to settle.
inline fn sorted(doses: Doses) -> Doses {
  claim is_sorting_of(result, doses)

  var square = copy doses
  sort_three(edit square, 0, 1, 2)
  sort_three(edit square, 3, 4, 5)
  sort_three(edit square, 6, 7, 8)
  sort_three(edit square, 0, 3, 6)
  sort_three(edit square, 1, 4, 7)
  sort_three(edit square, 2, 5, 8)
  sort_two(edit square, 1, 3)
  sort_two(edit square, 5, 7)
  sort_three(edit square, 2, 4, 6)
  sort_two(edit square, 2, 3)
  sort_two(edit square, 5, 6)
  square
}

inline fn sort_three(edit doses: Doses, first: Int, second: Int, third: Int) {
  sort_two(edit doses, first, second)
  sort_two(edit doses, second, third)
  sort_two(edit doses, first, second)
}

inline fn sort_two(edit doses: Doses, first: Int, second: Int) {
  claim every dose: Int { count_above(doses, dose) == count_above(old doses, dose) }

  (doses[first], doses[second]) =
    (min(doses[first], doses[second]), max(doses[first], doses[second]))
}
