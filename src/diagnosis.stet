// Traces a single fault, by choosing test patterns and ruling out what doesn't fit the reports.
import ./circuit { Condition, Flow, flow }
import ./wiring { Drive, Light, all_lights, all_pins, has_pin, only, pin_count }

pub type Diagnosis {
  pub readonly suspects: List<Condition>,
  pub readonly patterns: List<Drive> = [],  // those that have been reported on
}
  claim @suspects.size > 0

pub fn Diagnosis.new() -> Diagnosis {
  claim every condition: Condition { result.suspects.has(condition) }

  var suspects: List<Condition> = [:healthy]
  for anode in 0..pin_count {
    for cathode in 0..pin_count {
      if anode == cathode { continue }
      suspects.push(:open(Light { anode, cathode }))
      suspects.push(:shorted(Light { anode, cathode }))
    }
  }

  Diagnosis { suspects }
}

// Rules out the suspects that would have lit the pattern differently. If that's all of them, the
// report is refused, and this returns false.
pub fn Diagnosis.report(edit self, pattern: Drive, glowing: Set<Light>) -> Bool {
  claim every truth in old @suspects {
    if is_accurate(glowing, truth, pattern) { result and @suspects.has(truth) }
  }

  // It keeps no suspect that doesn't fit, and accepts no report that none does.
  claim result == (old self).can_explain(pattern, glowing)
  claim if result { @follows_report(old self, pattern, glowing) }
  claim result or identical(self, old self)

  // Each answer to a question that's worth asking brings the end nearer.
  claim if result and (old self).is_worth_asking(pattern) {
    @most_questions() < (old self).most_questions()
  }

  remaining = @suspects.filter(suspect => explains(flow(suspect, pattern), glowing))
  if remaining.is_empty() { return false }
  spec before = self
  @suspects = remaining
  @patterns.push(pattern)
  proof if before.is_worth_asking(pattern) { answer_makes_progress(before, self, pattern, glowing) }
  true
}

pub spec fn is_accurate(glowing: Set<Light>, truth: Condition, pattern: Drive) -> Bool {
  every light: Light { glowing.has(light) == flow(truth, pattern).glows(light) }
}

pub spec fn Diagnosis.can_explain(self, pattern: Drive, glowing: Set<Light>) -> Bool {
  any suspect in @suspects { is_accurate(glowing, suspect, pattern) }
}

pub spec fn Diagnosis.follows_report(
  self,
  before: Diagnosis,
  pattern: Drive,
  glowing: Set<Light>,
) -> Bool {
  @suspects == before.suspects.filter(suspect => is_accurate(glowing, suspect, pattern))
    and @patterns == before.patterns + [pattern]
}

// A pattern is worth asking about if two suspects would light it differently. Once there's no such
// pattern, only the last look for the ghosts is.
pub spec fn Diagnosis.is_worth_asking(self, pattern: Drive) -> Bool {
  if @suspects_look_alike() {
    ghost_pattern(@suspects[0]) == pattern and not @patterns.has(pattern)
  } else {
    any a in @suspects {
      any b in @suspects { not circuit.look_alike(a, b, pattern) }
    }
  }
}

// No pattern tells any two of them apart.
pub spec fn Diagnosis.suspects_look_alike(self) -> Bool {
  every a in @suspects {
    every b in @suspects {
      every pattern: Drive { circuit.look_alike(a, b, pattern) }
    }
  }
}

// A limit on the questions that are still to come, unless the jeweller goes back.
pub spec fn Diagnosis.most_questions(self) -> Int {
  claim 0 <= result <= @suspects.size

  if not @suspects_look_alike() { return @suspects.size }
  if ghost_pattern(@suspects[0]) is some(check) and not @patterns.has(check) { 1 } else { 0 }
}

proof fn answer_makes_progress(
  before: Diagnosis,
  after: Diagnosis,
  pattern: Drive,
  glowing: Set<Light>,
) {
  require before.is_worth_asking(pattern), after.patterns.has(pattern)
  require after.suspects
    == before.suspects.filter(suspect => is_accurate(glowing, suspect, pattern))
  claim after.most_questions() < before.most_questions()

  // Either the report fits every suspect and was the last look, or it rules one out.
  if before.suspects_look_alike() {
    // The first one that's kept shows that the report fits them all.
    prove before.suspects.has(after.suspects[0])
      and is_accurate(glowing, after.suspects[0], pattern)
    prove every suspect in before.suspects { is_accurate(glowing, suspect, pattern) }
    prove after.suspects == before.suspects
  } else {
    prove any suspect in before.suspects { not is_accurate(glowing, suspect, pattern) }
    prove after.suspects.size < before.suspects.size
  }
}

fn explains(current: Flow, glowing: Set<Light>) -> Bool {
  claim result == every light: Light { glowing.has(light) == current.glows(light) }

  proof wiring.all_lights_are_listed()
  all_lights.all(light => current.glows(light) == glowing.has(light))
}

// Returns none when there's nothing more to learn.
pub fn Diagnosis.next_pattern(self) -> Drive? {
  claim terminates
  claim if result is some(pattern) { @is_worth_asking(pattern) }
  claim (result is none) == (@most_questions() == 0)
  claim if result is none {
    every a in @suspects {
      every b in @suspects {
        every pattern: Drive { flow(a, pattern) == flow(b, pattern) }
      }
    }
  }

  if @most_telling_pattern() is some(pattern) {
    prove every suspect in @suspects {
      circuit.look_alike(suspect, @suspects[0], pattern)
        == (flow(suspect, pattern) == flow(@suspects[0], pattern))
    } by {
      circuit.different_flows_look_different(suspect, @suspects[0], pattern)
    }

    return pattern
  }

  check = try ghost_pattern(@suspects[0])
  if @patterns.has(check) { none } else { check }
}

// Tries every state of the pins, for the one that leaves the fewest suspects on average. Of equals,
// it takes the one with the fewest lights to look at.
fn Diagnosis.most_telling_pattern(self) -> Drive? {
  claim if result is some(pattern) { @is_split_by(pattern) }
  claim if result is none {
    every pattern: Drive { not @is_split_by(pattern) }
  }

  var best: Drive? = none, best_cost = (0, 0)
  for high in 0..pin_count {
    invariant if best is none {
      every tried: Drive { tried.high >= high or not @is_split_by(tried) }
    }

    for bits in 0..1 << pin_count {
      invariant if best is none {
        every tried: Drive {
          tried.high > high or (tried.high == high and tried.low >= bits) or not @is_split_by(tried)
        }
      }

      low = u16(bits)
      if has_pin(low, high) { continue }
      pattern = Drive { high, low }
      if not @is_split_by(pattern) { continue }
      cost = (@lookalike_pairs(pattern), low.count_ones())
      if best is none or cost < best_cost { (best, best_cost) = (pattern, cost) }
    }
  }

  best
}

fn Diagnosis.is_split_by(self, pattern: Drive) -> Bool {
  first = flow(@suspects[0], pattern)
  @suspects.any(suspect => flow(suspect, pattern) != first)
}

fn Diagnosis.lookalike_pairs(self, pattern: Drive) -> Int {
  var group_sizes = Map<Flow, Int>()
  for suspect in @suspects { group_sizes.increment(flow(suspect, pattern)) }
  group_sizes.values().sum(size => size * size)
}

// A pattern that brings out a fault's ghosts. One overlooked light is enough to accuse a good
// diode, so no diode is named until its ghosts have been seen.
fn ghost_pattern(suspect: Condition) -> Drive? {
  claim (result is none) == (suspect is :healthy)
  claim if result is some(pattern) {
    any ghost: Light {
      flow(suspect, pattern).glows(ghost) and not pattern.asks_for(ghost)
    }
  } by {
    if result is some(pattern) and suspect is :open(broken) | :shorted(broken) {
      via = if not broken.touches(0) { 0 } else if not broken.touches(1) { 1 } else { 2 }
      prove flow(suspect, pattern).glows(
        if suspect is :open(_) {
          Light { anode: broken.anode, cathode: via }
        } else {
          Light { anode: broken.cathode, cathode: via }
        }
      )
    }
  }

  match suspect {
    :healthy => none
    :open(light) => Drive { high: light.anode, low: only(light.cathode) }
    :shorted(light) => Drive {
      high: light.anode,
      low: all_pins & ~(only(light.anode) | only(light.cathode)),
    }
  }
}
