// Drives one slot of one frame and checks its lights, as src/driver, src/circuit and src/eye do
// between them, but in 16 bits and with no branch, so that many frames can run side by side.
//
// Once a slot's doses are sorted, it always has nine steps, with nine lights on and then eight, and
// so on. A step between two equal doses takes no time.
//
// Keep loops out of these functions. The compiler would try to vectorize each one, in place of the
// loop over frames that's around them.
import arrays
import ./circuit { pin_current, share_among }
import ./driver { Dose, hold_ticks }
import ./wiring { lights_per_pin }

// Charge is counted in eighths of a tick at the pin's whole current.
const eighths = 8

// For the lights of one slot.
pub type Doses = [Dose; lights_per_pin]

pub data Counts {
  requested: i16 = 0,
  wrong: i16 = 0,  // got anything but its due
}

// A slot that no fault touches.
pub inline fn sound_slot(doses: Doses) -> Counts {
  var counts = Counts {}, charge: u16 = 0
  each_step(doses, (lights, dose, more) => {
    charge += more * rates[lights][lights]
    counts.requested += i16(Int(dose != 0))
    counts.wrong += i16(Int(charge != eighths * dose))
  })

  counts
}

// Gives the number of lights that are on in each step, the dose of the one that drops out at its
// end, and how much of that dose the step is meant to deliver.
inline fn each_step(doses: Doses, visit: fn(Int, Dose, Dose)) {
  rising = sorted(doses)
  var given: Dose = 0
  each_place(place => {
    visit(lights_per_pin - place, rising[place], rising[place] - given)
    given = rising[place]
  })
}

// What a light gets in a step, for each tick of dose that the step is meant to deliver. It's listed
// by the number of lights that the driver has on, and then the number of routes that the current
// takes.
const rates: [[u16; 2 * lights_per_pin + 1]; lights_per_pin + 1] =
  arrays.filled_by(lights => arrays.filled_by(routes => rate(lights, routes)))

fn rate(lights: Int, routes: Int) -> u16 {
  u16(eighths * share_among(routes) * hold_ticks(lights, 1) / pin_current)
}

pub inline fn each_place(visit: fn(Int)) {
  visit(0)
  visit(1)
  visit(2)
  visit(3)
  visit(4)
  visit(5)
  visit(6)
  visit(7)
  visit(8)
}

// A sorting network with the fewest possible comparisons, 25. It sorts the rows and the columns of
// a square, which leaves just the diagonals to settle.
inline fn sorted(doses: Doses) -> Doses {
  var square = copy doses
  order_three(edit square, 0, 1, 2)
  order_three(edit square, 3, 4, 5)
  order_three(edit square, 6, 7, 8)
  order_three(edit square, 0, 3, 6)
  order_three(edit square, 1, 4, 7)
  order_three(edit square, 2, 5, 8)
  order(edit square, 1, 3)
  order(edit square, 5, 7)
  order_three(edit square, 2, 4, 6)
  order(edit square, 2, 3)
  order(edit square, 5, 6)
  square
}

inline fn order_three(edit doses: Doses, first: Int, second: Int, third: Int) {
  order(edit doses, first, second)
  order(edit doses, second, third)
  order(edit doses, first, second)
}

inline fn order(edit doses: Doses, first: Int, second: Int) {
  (doses[first], doses[second]) =
    (min(doses[first], doses[second]), max(doses[first], doses[second]))
}
