import ./driver { Picture, full_level }
import ./eye { Eye }

// Takes the long way to an accurate report: through the driver, the circuit and the eye.
fn look(truth: Condition, pattern: Drive) -> Set<Light> {
  var picture = Picture.dark()
  for light in all_lights {
    if pattern.asks_for(light) { picture.set(light, full_level) }
  }

  seen = Eye.after_frame(picture, truth)
  Set.of(all_lights.filter(light => seen.apparent_level(light) > 0))
}

fn lookalikes(truth: Condition) -> Set<Condition> {
  :shorted(light) = truth else return Set.of([truth])
  Set.of([truth, :shorted(Light { anode: light.cathode, cathode: light.anode })])
}

// Follows every dialogue that these brooches lead to, and returns how many it finished.
fn diagnose_each(truths: List<Condition>, diagnosis: Diagnosis) -> Int {
  expect diagnosis.patterns.size <= 14
  pattern = diagnosis.next_pattern() else {
    for truth in truths { expect Set.of(diagnosis.suspects) == lookalikes(truth) }
    return truths.size
  }

  var finished = 0
  for _, alike in truths.group_by(truth => look(truth, pattern).keys()) {
    var next = copy diagnosis
    expect next.report(pattern, look(alike[0], pattern))
    finished += diagnose_each(alike, next)
  }

  finished
}

test "every fault is traced to its diode, or to a shorted pair, in at most 14 patterns" {
  set_time_limit(120s)
  truths = [Condition.healthy]
    + all_lights.map(light => Condition.open(light))
    + all_lights.map(light => Condition.shorted(light))
  expect diagnose_each(truths, Diagnosis.new()) == 181
}

test "a report that fits no suspect changes nothing" {
  var diagnosis = Diagnosis.new()
  expect not diagnosis.report(Drive { high: 0, low: 0b10 }, Set.of(all_lights))
  expect diagnosis.suspects.size == 181 and diagnosis.patterns.is_empty()
}

test "overlooking one light doesn't condemn its diode" {
  var diagnosis = Diagnosis.new()
  overlooked = Light { anode: 0, cathode: 2 }
  expect diagnosis.report(Drive { high: 0, low: 0b1110 }, Set.of([all_lights[0], all_lights[2]]))
  expect diagnosis.suspects == [:open(overlooked)]

  check = diagnosis.next_pattern() else panic("there's no last check")
  expect not diagnosis.report(check, look(:healthy, check))
}
