// These tests run the real main on a simulated machine.
import extra/tui
import server/scenarios { CommandResult, HostProcess, becomes_true, run_command, start_command }

fn with_tool(scene: fn()) { scenarios.run(main, autostart: false, scene) }

fn screen(process: HostProcess) -> Text {
  var pane = tui.Pane.new(80, 24, 0)
  _ = pane.push(process.terminal_output().bytes)
  pane.frame(0).text()
}

test "play animates on a terminal until a key is pressed" with scenarios {
  with_tool(() => {
    process = start_command("play fill", has_terminal: true)
    expect becomes_true(1s, () => screen(process).contains("A \\ 0 0 0 0 0 0 0 0 0\n"))
    expect screen(process).contains("Press any key to stop.")
    process.type_text(each("q", "\u{3}"))
    expect process.wait_for_exit(1s) == 0
    expect not screen(process).contains("Press any key")
  })
}

test "play ends by itself when its time is up" with scenarios {
  with_tool(() => {
    expect start_command("play --for 200ms", has_terminal: true).wait_for_exit(1s) == 0
  })
}

test "play prints 25 drawings a second to a pipe, each an average of four frames" with scenarios {
  with_tool(() => {
    start = Clock.monotonic()
    drawings = run_command("play fill --for 1s").stdout.trim_end().split_text("\n\n").list()
    expect 1s <= Clock.monotonic() - start < 1100ms
    expect drawings.size == 25
    expect drawings[2].contains("A \\ 0 0 o . . . . . .\n")  // AD is on in two of frames 8 to 11.
  })
}

test "play ends when its reader goes away" with scenarios {
  with_tool(() => {
    process = start_command("play")
    process.close_output()
    expect process.wait_for_exit(1s) == 141
  })
}

test "show draws the lights that are set, and lists the timing" with scenarios {
  with_tool(() => {
    shown = run_command("show 'A*=128' AB AJ=0 cf=1 --timing").stdout
    expect shown.contains("A \\ @ * * * * * * * .\n")
    expect shown.contains("C . . \\ . . - . . . .\n")
    expect shown.ends_with("""
      ticks  high  low
       1776  A     B C D E F G H I
        658  A     B
          1  C     F
      77565  (all disconnected)

      """)
  })
}

test "show draws a fault's ghosts" with scenarios {
  with_tool(() => {
    shown = run_command("show AB --fault open:AB").stdout
    expect shown.contains("A \\ . * * * * * * * *\n")
    expect shown.contains("J . * . . . . . . . \\\n")
  })
}

test "show takes the firefly's parts" with scenarios {
  with_tool(() => {
    expect run_command("show Wings=100 lantern 'J*=0' head=30 body=180") == CommandResult {
      stdout: """
                  -           -
                    -       -                    A B C D E F G H I J
                      - - -                    A \\ - - - - - - - - -
                      - - -                    B - \\ * * 0 0 0 * * *
                * *   0 0 0   * *              C * * \\ * 0 0 0 * * *
            * * * *   0 0 0   * * * *          D * * * \\ * * * 0 0 0
          * * * * *   0 0 0   * * * * *        E * * * * \\ * * * * *
        * * * * *     0 0 0     * * * * *      F * 0 0 0 * \\ * * * *
        * * * *     @ @ @ @ @     * * * *      G * * * * @ @ \\ @ @ @
        * *         @ @ @ @ @         * *      H * * * * * * @ \\ @ @
                    @ @ @ @ @                  I @ @ * * @ @ @ @ \\ @
                    . . . . .                  J . . . . . . . . . \\
                      . . .
                        .

        """,
    }
  })
}

test "show names a bad setting" with scenarios {
  word = each("wing", "tail=9", "head=256", "AA")
  with_tool(() => {
    refused = run_command("show AB {word} CF")
    expect refused.exit_code == 2 and refused.stdout == "" and refused.stderr.contains(word)
  })
}

test "scan reports what the lights got" with scenarios {
  with_tool(() => {
    expect run_command("scan fill --frames 6 --fault open:AB") == CommandResult {
      stdout: """
        Frames scanned: 6, in 0 ms
        Counting each light once in each frame:
          lit exactly as requested: 0
          too bright or too dim: 1
          requested but dark: 6
          ghost glows: 80

        """,
    }
  })
}

test "a wrong command line is refused" with scenarios {
  arguments = each(
    "",
    "show",
    "show AA",
    "show AB=256",
    "show AB=-1",
    "show AB=",
    "show AB --fault AB",
    "scan disco",
    "scan --frames -1",
  )
  with_tool(() => {
    refused = run_command(arguments)
    expect refused.exit_code == 2 and refused.stdout == "" and refused.stderr != ""
  })
}

// Under the first pattern, A is high and B to F are low.
const ac_is_open = "ok -AC\nA* *C -AC\n"
const ac_verdict = "Verdict: AC is open (head, line 1 from the top, light 2 from the left).\n"

fn diagnosed(arguments: Str, answers: [u8]) -> CommandResult {
  run_command("diagnose {arguments}", input: answers)
}

test "diagnose names an open diode once its ghosts are described" with scenarios {
  with_tool(() => {
    ended = diagnosed("--fault open:AC", ac_is_open)
    expect ended.exit_code == 0 and ended.stdout.ends_with(ac_verdict)
    expect ended.stdout.contains("Pattern 2 (1 possibility left): pin A high, C low.\n")
  })
}

test "diagnose names both diodes of a shorted pair" with scenarios {
  with_tool(() => {
    expect diagnosed("--fault short:GA", "ok GB GC GD GE GF\nA* G* -AG -GA\n").stdout.ends_with("""
      Verdict: it's one of these, and no pattern can tell them apart.
        AG is shorted (head, line 3 from the top, light 2 from the left).
        GA is shorted (wing, line 9 from the top, light 1 from the left).

      """)
  })
}

test "diagnose clears a healthy brooch" with scenarios {
  with_tool(() => {
    expect diagnosed("--fault healthy", "ok\n".repeat(13)).stdout
      .ends_with("Verdict: every diode works.\n")
  })
}

test "diagnose goes by the answers, and not by the simulation's secret" with scenarios {
  with_tool(() => {
    expect diagnosed("", ac_is_open).stdout.contains("{ac_verdict}The simulation's secret was ")
  })
}

test "diagnose asks again after a mistake, and can go back" with scenarios {
  with_tool(() => {
    ended = diagnosed("--fault open:AC", concat([
      "back\n\nAZ\n",
      [u8(255)],
      "\nall\nok -AB\nok\nback\n",
      ac_is_open,
    ]))
    expect ended.stdout.contains("This is the first pattern.")
    expect ended.stdout.count("I can't read that.") == 2
    expect ended.stdout.count("No single fault fits") == 2
    expect ended.exit_code == 0 and ended.stdout.ends_with(ac_verdict)
  })
}

test "diagnose lists what's still possible if it's stopped" with scenarios {
  with_tool(() => {
    ended = diagnosed("--fault open:AC", each("ok -AC\n", "ok -AC\nquit\n"))
    expect ended.exit_code == 1
    expect ended.stdout.ends_with("Stopped before a verdict. Still possible: open:AC\n")
  })
}

test "diagnose lists every suspect if it's stopped before any is ruled out" with scenarios {
  with_tool(() => {
    (_, listed) = diagnosed("--fault open:AC", "quit\n").stdout.cut_text("Still possible: ")
    names = (listed else panic("nothing is listed")).words().list()
    expect names.size == 181 and Set.of(names.filter_map(name => Condition.read(name))).size == 181
  })
}
