// The helpers that run the real main on a simulated machine, and the tests of its command line.
// What each command does is tested in src/commands.
import server/scenarios { CommandResult, run_command, write_file }

pub fn with_tool(scene: fn()) { scenarios.run(main, autostart: false, scene) }

pub fn expect_refusal(arguments: Str, reason: Str) {
  expect refusal_of(arguments) == "brooch: {reason}\n"
}

pub fn expect_refusal_naming(arguments: Str, word: Str) {
  expect refusal_of(arguments).contains(word)
}

// Runs a command that has to be refused before it prints anything, and returns its complaint.
fn refusal_of(arguments: Str) -> Text {
  refused = run_command(arguments)
  expect refused == CommandResult { exit_code: 2, stderr: refused.stderr }
  refused.stderr
}

// The numbers are written as scan should print them, with their commas.
pub fn scan_report(
  frames: Str,
  exact: Str = "0",
  uneven: Str = "0",
  missing: Str = "0",
  ghosts: Str = "0",
) -> CommandResult {
  CommandResult {
    stdout: """
      Frames scanned: {frames}, in 0 ms
      Counting each light once in each frame:
        lit exactly as requested: {exact}
        too bright or too dim: {uneven}
        requested but dark: {missing}
        ghost glows: {ghosts}

      """,
  }
}

// This is README.md's glow.cues.
pub const glow = """
  length 200             # frames, so two seconds
  0 body=50
  100 fade lantern=255
  200 fade lantern=0
  120 wings=80 AB
  150 wings=0

  """

test "a wrong command line is refused" with scenarios {
  (arguments, word) = each(
    ("", "command"),
    ("show", "settings"),
    ("show AA", "AA"),
    ("show AB=256", "AB=256"),
    ("show AB=-1", "AB=-1"),
    ("show AB=", "AB="),
    ("show AB --fault AB", "--fault"),
    ("scan disco", "ANIMATION"),
    ("scan --frames -1", "--frames"),
  )
  with_tool(() => expect_refusal_naming(arguments, word))
}

fn expect_repeat_refused(arguments: Str, option: Str) {
  expect_refusal(arguments, "{option} was given twice (see --help)")
}

test "a second fault or sheet is refused" with scenarios {
  with_tool(() => {
    write_file("a.cues", "length 5\n0 AB\n")
    write_file("b.cues", "length 5\n0 all\n")
    expect_repeat_refused("show AB CF --fault open:AB --fault open:CF", "--fault")
    expect_repeat_refused("diagnose --fault short:CF --fault=short:CF", "--fault")
    expect_repeat_refused("scan --cues a.cues --frames 5 --cues b.cues", "--cues")
  })
}

table good_value(option: Str) -> Str {
  "--cues"  => "a.cues"
  "--fault" => "open:AB"
  "--for"   => "40ms"
  else      => "5"
}

test "each option in a command's help that takes a value is refused a second time" with scenarios {
  command = each("show", "scan", "diagnose", "play")
  with_tool(() => {
    write_file("a.cues", "length 5\n0 AB\n")
    options = run_command("{command} --help").stdout
      .words()
      .filter(word => word.starts_with("--") and word != "--help" and word != "--timing")
    expect options.has("--fault")
    for option in options {
      forms = ["{option} {good_value(option)}", "{option}={good_value(option)}"]
      for first in forms {
        for second in forms { expect_repeat_refused("{command} {first} {second}", option) }
      }
    }
  })
}

test "--cues is refused beside another picture, and --at without it" with scenarios {
  with_tool(() => {
    write_file("glow.cues", glow)
    expect_refusal("show AB --cues glow.cues", "--cues can't be used with settings (see --help)")
    expect_refusal(
      each("scan swarm --cues glow.cues", "play swarm --cues glow.cues --for 40ms"),
      "--cues can't be used with an animation's name (see --help)",
    )
    expect_refusal(each("show AB --at 0", "show --at 5"), "--at needs --cues (see --help)")
    expect_refusal_naming("show --cues glow.cues --at -1", "--at")
  })
}

test "--brightness is in the help of each command but diagnose, which refuses it" with scenarios {
  with_tool(() => {
    for command in ["play", "show", "scan"] {
      expect run_command("{command} --help").stdout.contains("--brightness PERCENT")
    }

    expect_refusal_naming("diagnose --brightness 50", "--brightness")
  })
}

test "a brightness that isn't a whole number from 1 to 100 is refused" with scenarios {
  value = each("0", "101", "12.5", "50%", "-50", "306", "half", "''", "")
  command = each("show AB", "scan fill", "play --for 40ms")
  with_tool(() => expect_refusal_naming("{command} --brightness {value}", "--brightness"))
}
