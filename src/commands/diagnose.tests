// Whole dialogues with diagnose.
import server/scenarios { CommandResult, run_command }
import ../circuit { Condition }
import ../main { with_tool }

// Under the first pattern, A is high and B to F are low.
const ac_is_open = "ok -AC\nA* *C -AC\n"
const ac_verdict = "Verdict: AC is open (head, line 1 from the top, light 2 from the left).\n"

fn diagnosed(arguments: Str, answers: [u8]) -> CommandResult {
  run_command("diagnose {arguments}", input: answers)
}

test "diagnose names an open diode once its ghosts are described" with scenarios {
  with_tool(() => {
    ended = diagnosed("--fault open:AC", ac_is_open)
    expect ended.exit_code == 0 and ended.stdout.ends_with(ac_verdict)
    expect ended.stdout.contains("Pattern 2 (1 possibility left): pin A high, C low.\n")
  })
}

test "diagnose names both diodes of a shorted pair" with scenarios {
  with_tool(() => {
    expect diagnosed("--fault short:GA", "ok GB GC GD GE GF\nA* G* -AG -GA\n").stdout.ends_with("""
      Verdict: it's one of these, and no pattern can tell them apart.
        AG is shorted (head, line 3 from the top, light 2 from the left).
        GA is shorted (wing, line 9 from the top, light 1 from the left).

      """)
  })
}

test "diagnose clears a healthy brooch" with scenarios {
  with_tool(() => {
    expect diagnosed("--fault healthy", "ok\n".repeat(13)).stdout
      .ends_with("Verdict: every diode works.\n")
  })
}

test "diagnose goes by the answers, and not by the simulation's secret" with scenarios {
  with_tool(() => {
    expect diagnosed("", ac_is_open).stdout.contains("{ac_verdict}The simulation's secret was ")
  })
}

test "diagnose asks again after a mistake, and can go back" with scenarios {
  with_tool(() => {
    ended = diagnosed("--fault open:AC", concat([
      "back\n\nAZ\n",
      [u8(255)],
      "\nall\nok -AB\nok\nback\n",
      ac_is_open,
    ]))
    expect ended.stdout.contains("This is the first pattern.")
    expect ended.stdout.count("I can't read that.") == 2
    expect ended.stdout.count("No single fault fits") == 2
    expect ended.exit_code == 0 and ended.stdout.ends_with(ac_verdict)
  })
}

test "diagnose lists what's still possible if it's stopped" with scenarios {
  with_tool(() => {
    ended = diagnosed("--fault open:AC", each("ok -AC\n", "ok -AC\nquit\n"))
    expect ended.exit_code == 1
    expect ended.stdout.ends_with("Stopped before a verdict. Still possible: open:AC\n")
  })
}

test "diagnose lists every suspect if it's stopped before any is ruled out" with scenarios {
  with_tool(() => {
    (_, listed) = diagnosed("--fault open:AC", "quit\n").stdout.cut_text("Still possible: ")
    names = (listed else panic("nothing is listed")).words().list()
    expect names.size == 181 and Set.of(names.filter_map(name => Condition.read(name))).size == 181
  })
}
