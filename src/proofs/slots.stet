// What each kind of slot should count, light by light, with no sorting and no rounding.
part of slots

pub spec fn sum_of_places(term: fn(Int) -> Int) -> Int {
  term(0) + term(1) + term(2) + term(3) + term(4) + term(5) + term(6) + term(7) + term(8)
}

spec fn is_rising(doses: Doses) -> Bool {
  doses[0]
    <= doses[1]
    <= doses[2]
    <= doses[3]
    <= doses[4]
    <= doses[5]
    <= doses[6]
    <= doses[7]
    <= doses[8]
}

spec fn count_above(doses: Doses, dose: Int) -> Int {
  sum_of_places(place => Int(doses[place] > dose))
}

spec fn is_sorting_of(rising: Doses, doses: Doses) -> Bool {
  is_rising(rising) and every dose: Int { count_above(rising, dose) == count_above(doses, dose) }
}

spec fn is_among(dose: Dose, doses: Doses) -> Bool {
  sum_of_places(place => Int(doses[place] == dose)) > 0
}

proof fn sorting_keeps(rising: Doses, doses: Doses, place: Int) {
  require is_sorting_of(rising, doses), 0 <= place < lights_per_pin
  claim is_among(doses[place], rising)
  claim count_above(rising, doses[place] - 1) == count_above(doses, doses[place] - 1)

  prove count_above(rising, doses[place]) == count_above(doses, doses[place])
  prove count_above(rising, doses[place] - 1) == count_above(doses, doses[place] - 1)
}

pub spec fn sound_count(doses: Doses, kind: Outcome) -> Int {
  sum_of_places(place => Int(working(doses[place], false) == kind))
}

// Whether the open diode outlasts the rest of its slot.
pub spec fn strays(doses: Doses) -> Bool {
  every place in 1..lights_per_pin { doses[place] < doses[0] }
}

// For a working light in an open diode's slot.
pub spec fn raised(dose: Int, broken: Int, has_strays: Bool) -> Outcome? {
  working(dose, has_strays or (broken > 0 and dose > 0))
}

pub spec fn open_count(doses: Doses, kind: Outcome) -> Int {
  sum_of_places(
    place => Int(
      (if place == 0 {
        outcome(doses[0], 0)
      } else {
        raised(doses[place], doses[0], strays(doses))
      }) == kind
    )
  )
}

// The same, for doses in any order: the broken light is counted with the rest, and then corrected.
spec fn row_count(doses: Doses, broken: Int, has_strays: Bool, kind: Outcome) -> Int {
  sum_of_places(place => Int(raised(doses[place], broken, has_strays) == kind))
    - Int(raised(broken, broken, has_strays) == kind)
    + Int(outcome(broken, 0) == kind)
}

proof fn open_row_ignores_sorting(rising: Doses, doses: Doses) {
  require is_sorting_of(rising, doses)
  claim every kind: Outcome {
    row_count(rising, doses[0], strays(doses), kind) == open_count(doses, kind)
  } by {
    cases kind, strays(doses), doses[0] > 0
  }

  prove count_above(rising, 0) == count_above(doses, 0)
}

// A light has had more than its due by now, if it was on beside the open one.
spec fn Steps.is_raised_by(self, broken: Int, place: Int) -> Bool {
  require 0 <= place < lights_per_pin

  (dose, charge) = (@doses[place], @charges[place])
  if dose == 0 or broken == 0 { return charge == eighths * dose }
  charge <= 2 * eighths * dose and (charge > eighths * dose or (place == 8 and @doses[7] < broken))
}

spec fn Steps.are_raised_by(self, broken: Int) -> Bool {
  every place in 0..lights_per_pin { @is_raised_by(broken, place) }
}

// These lights are counted as sound in their own slots, so this is only the difference.
pub spec fn column_change(dose: Dose, gets_more: Bool, kind: Outcome) -> Int {
  Int(working(dose, gets_more) == kind) - Int(working(dose, false) == kind)
}

pub spec fn column_count(column: Doses, gets_more: Bool, kind: Outcome) -> Int {
  sum_of_places(place => if place == 0 { 0 } else { column_change(column[place], gets_more, kind) })
}

pub spec fn joined(own: Doses, other: Doses, place: Int) -> Outcome? {
  opaque

  require 0 <= place < lights_per_pin

  outcome(2 * own[place], max(own[place] - own[0], 0) + max(other[place] - other[0], 0))
}

pub spec fn joined_count(own: Doses, other: Doses, kind: Outcome) -> Int {
  sum_of_places(place => Int(joined(own, other, place) == kind))
}

pub spec fn leaked(doses: Doses, place: Int) -> Outcome? {
  require 0 <= place < lights_per_pin

  working(
    doses[place],
    doses[0] != doses[1] and (place < 2 or doses[place] > min(doses[0], doses[1])),
  )
}

pub spec fn leaky_count(doses: Doses, kind: Outcome) -> Int {
  sum_of_places(place => Int(leaked(doses, place) == kind))
}

proof fn leaky_counts(doses: Doses, counts: Counts) {
  dimmer = min(doses[0], doses[1])
  leaks = doses[0] != doses[1]

  require counts.requested == count_above(doses, 0), counts.missing == 0
  require counts.wrong == if leaks { count_above(doses, dimmer) + 1 } else { 0 }
  require counts.ghosts == Int(leaks and dimmer == 0)

  claim every kind: Outcome { counts.of(kind) == leaky_count(doses, kind) } by {
    cases kind, leaks, dimmer == 0
  }
}
