// Whole dialogues with diagnose.
import server/scenarios { CommandResult, run_command }
import ../circuit { Condition }
import ../main { with_tool }

// Under the first pattern, A is high and B to F are low.
const ac_is_open = "ok -AC\nA* *C -AC\n"
const ac_verdict = "Verdict: AC is open (head, line 1 from the top, light 2 from the left).\n"

fn diagnosed(arguments: Str, answers: [u8]) -> CommandResult {
  run_command("diagnose {arguments}", input: answers)
}

test "diagnose names an open diode once its ghosts are described" with scenarios {
  with_tool(() => {
    ended = diagnosed("--fault open:AC", ac_is_open)
    expect ended.exit_code == 0 and ended.stdout.ends_with(ac_verdict)
    expect ended.stdout.contains("Pattern 2 (1 possibility left): pin A high, C low.\n")
  })
}

test "diagnose names both diodes of a shorted pair" with scenarios {
  with_tool(() => {
    expect diagnosed("--fault short:GA", "ok GB GC GD GE GF\nA* G* -AG -GA\n").stdout.ends_with("""
      Verdict: it's one of these, and no pattern can tell them apart.
        AG is shorted (head, line 3 from the top, light 2 from the left).
        GA is shorted (wing, line 9 from the top, light 1 from the left).

      """)
  })
}

test "diagnose clears a healthy brooch" with scenarios {
  with_tool(() => {
    expect diagnosed("--fault healthy", "ok\n".repeat(13)).stdout
      .ends_with("Verdict: every diode works.\n")
  })
}

test "diagnose goes by the answers, and not by the simulation's secret" with scenarios {
  with_tool(() => {
    expect diagnosed("", ac_is_open).stdout.contains("{ac_verdict}The simulation's secret was ")
  })
}

test "diagnose asks again after a mistake, and can go back" with scenarios {
  with_tool(() => {
    ended = diagnosed("--fault open:AC", concat([
      "back\n\nAZ\n",
      [u8(255)],
      "\nall\nok -AB\nok\nback\n",
      ac_is_open,
    ]))
    expect ended.stdout.contains("This is the first pattern.")
    expect ended.stdout.count("I can't read that.") == 2
    expect ended.stdout.count("No single fault fits") == 2
    expect ended.exit_code == 0 and ended.stdout.ends_with(ac_verdict)
  })
}

test "diagnose lists what's still possible if it's stopped" with scenarios {
  with_tool(() => {
    ended = diagnosed("--fault open:AC", each("ok -AC\n", "ok -AC\nquit\n"))
    expect ended.exit_code == 1
    expect ended.stdout.ends_with("Stopped before a verdict. Still possible: open:AC\n")
  })
}

test "diagnose lists every suspect if it's stopped before any is ruled out" with scenarios {
  with_tool(() => {
    (_, listed) = diagnosed("--fault open:AC", "quit\n").stdout.cut_text("Still possible: ")
    names = (listed else panic("nothing is listed")).words().list()
    expect names.size == 181 and Set.of(names.filter_map(name => Condition.read(name))).size == 181
  })
}

const instructions = """
  A light's name is its row and then its column in the grid, as in CF. Answer with:
    AB CF       the lights that glow, however faintly (C* is a row, *F a column)
    ok          just those that should, or with changes, as in: ok -AB CF
    none        if it's dark
    back, quit  to change your last answer, or to stop

  """

// The transcript is all that's printed after the instructions, but for the drawings and the space
// that ends a prompt. Each drawing has to be what show makes of the lights that should glow.
fn expect_dialogue(fault: Str, answers: Str, exit_code: Int, transcript: Str) {
  var stdout = "{instructions}\n"
  for line in transcript.lines() {
    stdout.add(if line.ends_with("?") { "{line} \n" } else { "{line}\n" })
    if line.strip_prefix("These should glow: ") is some(lights) {
      shown = run_command("show {lights} --fault {fault}")
      stdout.add("\n{shown.stdout}\n")
    }
  }

  expect diagnosed("--fault {fault}", answers) == CommandResult { exit_code, stdout }
}

test "a whole dialogue explains each kind of mistake, and still finds an open diode"
    with scenarios {
  answers = "back\n\nAZ\nok -AG\nall\nok -AB\nback\nOK,-ac\nA* *C -AC\n"
  transcript = """
    Pattern 1 (181 possibilities left): pin A high, B C D E F low.
    These should glow: AB AC AD AE AF
    Which lights glow? This is the first pattern.
    Which lights glow? Name the lights that glow, or type none.
    Which lights glow? I can't read that. A light's name is two different letters from A to J.
    Which lights glow? A minus takes away a light that's been named already, as in: ok -AB
    Which lights glow? No single fault fits that and your earlier answers. Look again, or go back.
    Which lights glow?
    Pattern 2 (1 possibility left): pin A high, B low.
    These should glow: AB
    Which lights glow?
    Pattern 1 (181 possibilities left): pin A high, B C D E F low.
    These should glow: AB AC AD AE AF
    Which lights glow?
    Pattern 2 (1 possibility left): pin A high, C low.
    These should glow: AC
    Which lights glow?
    Verdict: AC is open (head, line 1 from the top, light 2 from the left).
    """
  with_tool(() => expect_dialogue("open:AC", answers, exit_code: 0, transcript))
}

test "a whole dialogue narrows a short down to its pair" with scenarios {
  answers = "none\nAB DB\nAB AC AE AF AG AH AI AJ DB DC DE DF DG DH DI DJ\n"
  transcript = """
    Pattern 1 (181 possibilities left): pin A high, B C D E F low.
    These should glow: AB AC AD AE AF
    Which lights glow?
    Pattern 2 (10 possibilities left): pin A high, B low.
    These should glow: AB
    Which lights glow?
    Pattern 3 (2 possibilities left): pin A high, B C E F G H I J low.
    These should glow: AB AC AE AF AG AH AI AJ
    Which lights glow?
    Verdict: it's one of these, and no pattern can tell them apart.
      AD is shorted (head, line 2 from the top, light 1 from the left).
      DA is shorted (wing, line 6 from the top, light 11 from the left).
    """
  with_tool(() => expect_dialogue("short:DA", answers, exit_code: 0, transcript))
}

test "a whole dialogue with a healthy brooch stops when the answers run out" with scenarios {
  answers = "ok\n".repeat(11)
  transcript = """
    Pattern 1 (181 possibilities left): pin A high, B C D E F low.
    These should glow: AB AC AD AE AF
    Which lights glow?
    Pattern 2 (118 possibilities left): pin B high, A C D G H low.
    These should glow: BA BC BD BG BH
    Which lights glow?
    Pattern 3 (89 possibilities left): pin C high, A B D E G I low.
    These should glow: CA CB CD CE CG CI
    Which lights glow?
    Pattern 4 (75 possibilities left): pin D high, A B C E F G H I J low.
    These should glow: DA DB DC DE DF DG DH DI DJ
    Which lights glow?
    Pattern 5 (66 possibilities left): pin E high, A B C D F G H I J low.
    These should glow: EA EB EC ED EF EG EH EI EJ
    Which lights glow?
    Pattern 6 (57 possibilities left): pin F high, A B C D E G H I J low.
    These should glow: FA FB FC FD FE FG FH FI FJ
    Which lights glow?
    Pattern 7 (48 possibilities left): pin G high, A B C D E F H I J low.
    These should glow: GA GB GC GD GE GF GH GI GJ
    Which lights glow?
    Pattern 8 (39 possibilities left): pin H high, A B C D E F G I J low.
    These should glow: HA HB HC HD HE HF HG HI HJ
    Which lights glow?
    Pattern 9 (30 possibilities left): pin I high, A B C D E F G H J low.
    These should glow: IA IB IC ID IE IF IG IH IJ
    Which lights glow?
    Pattern 10 (21 possibilities left): pin J high, A B C D E F G H I low.
    These should glow: JA JB JC JD JE JF JG JH JI
    Which lights glow?
    Pattern 11 (12 possibilities left): pin A high, G H I J low.
    These should glow: AG AH AI AJ
    Which lights glow?
    Pattern 12 (8 possibilities left): pin B high, E F I J low.
    These should glow: BE BF BI BJ
    Which lights glow?
    Stopped before a verdict. Still possible: healthy open:BE open:BF open:BI open:BJ open:CF open:CH open:CJ
    """
  with_tool(() => expect_dialogue("healthy", answers, exit_code: 1, transcript))
}
