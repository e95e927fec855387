// Asks the jeweller about each test pattern, and gives the verdict.
import io
import system
import ./answer { Answer }
import ./circuit { Condition, flow }
import ./diagnosis { Diagnosis }
import ./driver { Picture, full_level }
import ./eye { Eye }
import ./firefly
import ./view { Style }
import ./wiring { Drive, Light, pin_letter, pin_letters }

// The simulated brooch is only ever drawn. The diagnosis learns of it through the answers alone.
// Returns false if the jeweller stopped before the verdict.
pub fn run(simulated: Condition, style: Style) -> Bool {
  // The verdict has every condition that fits all of the answers, and so it has the true one.
  claim before verdict(suspects) {
    every truth: Condition {
      if were_answers_accurate(truth) { suspects.has(truth) }
    }
  }

  claim before verdict(suspects) {
    last Diagnosis.next_pattern(ended) returned none and suspects == ended.suspects
  }

  // Each question is about the pattern that was chosen last, as it looks on the simulated brooch.
  claim before take_answer(_, _, asked) {
    last Diagnosis.next_pattern returned some(chosen)
      and chosen == asked
      and last look(simulated, asked) returned seen
      and last view.drawing(drawn) returned _
      and drawn == seen
  }

  claim if succeeds and result {
    any verdict returned text {
      any Console.print(line) returned _ { line.ends_with(text) }
    }
  }

  Console.print(answer.help)
  var current = Diagnosis.new(), earlier = List<Diagnosis>()
  while current.next_pattern() is some(pattern) {
    invariant every truth: Condition {
      if were_answers_accurate(truth) { is_still_suspected(truth, current, earlier) }
    }

    Console.print("\n{introduction(current, pattern)}\n")
    Console.print("{view.drawing(look(simulated, pattern), style)}\n")
    if not take_answer(edit current, edit earlier, pattern) {
      names = current.suspects.map(suspect => "{suspect}").join(" ")
      Console.print("Stopped before a verdict. Still possible: {names}")
      return false
    }
  }

  Console.print("\n{verdict(current.suspects)}")
  true
}

spec fn were_answers_accurate(truth: Condition) -> Bool {
  every ask(pattern) returned given {
    if given is :glowing(lights) { diagnosis.is_accurate(lights, truth, pattern) }
  }
}

// Now, and at each point that the jeweller can go back to.
spec fn is_still_suspected(truth: Condition, current: Diagnosis, earlier: [Diagnosis]) -> Bool {
  current.suspects.has(truth) and every each in earlier { each.suspects.has(truth) }
}

// Asks until an answer moves the diagnosis forward or back. Returns false if the jeweller quits.
fn take_answer(edit current: Diagnosis, edit earlier: List<Diagnosis>, pattern: Drive) -> Bool {
  claim every truth: Condition {
    if were_answers_accurate(truth) and is_still_suspected(truth, old current, old earlier) {
      is_still_suspected(truth, current, earlier)
    }
  }

  // Only the last answer counts, so one that's refused or taken back leaves no trace.
  claim if succeeds {
    last ask(pattern) returned given and match given {
      :quit => not result and current == old current
      :back => result and earlier + [current] == old earlier
      :glowing(lights) => result
        and earlier == old earlier + [old current]
        and current.follows_report(old current, pattern, lights)
    }
  }

  // It only asks again after an answer that it can't act on.
  claim before ask(_) { were_answers_unusable(old current, old earlier, pattern) }

  loop {
    invariant current == old current and earlier == old earlier

    match ask(pattern) {
      :quit => return false
      :back => {
        if earlier.pop() is some(previous) {
          current = previous
          return true
        }

        Console.print("This is the first pattern.")
      }
      :glowing(lights) => {
        before = copy current
        if current.report(pattern, lights) {
          earlier.push(before)
          return true
        }

        Console.print("No single fault fits that and your earlier answers. Look again, or go back.")
      }
    }
  }
}

spec fn were_answers_unusable(current: Diagnosis, earlier: [Diagnosis], pattern: Drive) -> Bool {
  every ask(_) returned given {
    match given {
      :quit => false
      :back => earlier.is_empty()
      :glowing(lights) => not current.can_explain(pattern, lights)
    }
  }
}

fn ask(pattern: Drive) -> Answer {
  loop {
    io.write_stdout("Which lights glow? ")
    line = io.read_stdin_line(system.no_limit) else {
      Console.print("")
      return :quit
    }

    return answer.parse(line.utf8_lossy(), pattern) catch mistake {
      Console.print(mistake.advice)
      continue
    }
  }
}

fn look(simulated: Condition, pattern: Drive) -> Eye {
  // So describing just the lights that are on is what diagnosis means by an accurate report.
  claim every light: Light {
    (result.charge(light) != 0) == flow(simulated, pattern).glows(light)
  }

  var picture = Picture.dark()
  lights = pattern.lights()
  for done, light in lights {
    invariant every each: Light {
      picture.level(each) == if lights[..done].has(each) { full_level } else { 0 }
    }

    picture.set(light, full_level)
  }

  proof eye.pattern_glows_as_it_flows(picture, simulated, pattern)
  Eye.after_frame(picture, simulated)
}

fn introduction(current: Diagnosis, pattern: Drive) -> Text {
  number = current.patterns.size + 1
  left = current.suspects.size.with_noun("possibility", "possibilities")
  pins = "pin {pin_letter(pattern.high)} high, {pin_letters(pattern.low)} low"
  expected = pattern.lights().map(light => "{light}").join(" ")
  "Pattern {number} ({left} left): {pins}.\nThese should glow: {expected}"
}

fn verdict(suspects: [Condition]) -> Text {
  claim every suspect in suspects { result.contains(describe(suspect)) }

  if suspects is [only] { return "Verdict: {describe(only)}" }
  lines = suspects.map(suspect => "\n  {describe(suspect)}")
  "Verdict: it's one of these, and no pattern can tell them apart.{lines.join("")}"
}

fn describe(suspect: Condition) -> Text {
  claim if suspect is :healthy { result.contains("every diode works") }
  claim if suspect is :open(light) { result.starts_with("{light} is open") }
  claim if suspect is :shorted(light) { result.starts_with("{light} is shorted") }

  match suspect {
    :healthy => "every diode works."
    :open(light) => "{light} is open ({firefly.location(light)})."
    :shorted(light) => "{light} is shorted ({firefly.location(light)})."
  }
}
