// What the commands put on a terminal: play's own screen, and then the colors.
import unix
import server/scenarios { HostProcess, becomes_true, start_command, write_file }
import ../animations { BuiltIn }
import ../circuit { Condition }
import ../main { glow, with_tool }
import ../screens { expect_panels, true_black }

const in_color = "TERM=xterm-256color"

test "play animates on a terminal until a key is pressed" with scenarios {
  with_tool(() => {
    process = start_command("play fill", has_terminal: true)
    expect becomes_true(1s, () => screens.text_on(process).contains("A \\ 0 0 0 0 0 0 0 0 0\n"))
    expect screens.text_on(process).contains("Press any key to stop.")
    process.type_text(each("q", "\u{3}"))
    expect process.wait_for_exit(1s) == 0
    expect not screens.text_on(process).contains("Press any key")
  })
}

test "play ends by itself when its time is up" with scenarios {
  with_tool(() => {
    expect start_command("play --for 200ms", has_terminal: true).wait_for_exit(1s) == 0
  })
}

test "play shows a sheet on a terminal, and refuses a bad one before it draws" with scenarios {
  with_tool(() => {
    write_file("glow.cues", glow)
    process = start_command("play --cues glow.cues", has_terminal: true)
    expect becomes_true(2s, () => screens.text_on(process).contains("A \\ @ . . . . . . . .\n"))
    process.type_text("q")
    expect process.wait_for_exit(1s) == 0

    refused = start_command("play --cues lost.cues", has_terminal: true)
    expect refused.wait_for_exit(1s) == 2 and not refused.terminal_output().contains("\u{1b}")
  })
}

// Resizes play's terminal, and returns what the next drawings make of a screen that's full of junk.
fn redrawn(process: HostProcess, width: Int, height: Int) -> List<List<screens.Cell>> {
  process.resize(width, height)
  start = process.terminal_output().size
  expect becomes_true(1s, () => process.terminal_output()[start..].contains("Press any key"))
  screens.cells("#".repeat(width * height) + process.terminal_output()[start..], width, height)
}

test "play shows the grid's column J in a terminal of 60 columns" with scenarios {
  with_tool(() => {
    write_file("j.cues", "length 1\n0 *J\n")
    process = start_command("{each("", in_color)} play --cues j.cues", has_terminal: true)
    edge = screens.text_of(redrawn(process, 60, 16).map(row => row[59]))
    expect edge.replace("●", "@") == " J@@@@@@@@@\\    "
  })
}

test "at any width, play's screen has just the columns of show's drawing that fit" with scenarios {
  variables = each("", in_color)
  with_tool(() => {
    write_file("held.cues", "length 1\n0 wings=80 lantern=160 *I=1 *J\n")
    shown = start_command("{variables} show --cues held.cues", has_terminal: true)
    expect shown.wait_for_exit(1s) == 0
    whole = screens.cells(shown.terminal_output(), 80, 15)
    process = start_command("{variables} play --cues held.cues", has_terminal: true)
    for width in 1..=80 {
      expect redrawn(process, width, 16)[..15] == whole.map(row => copy row[..width])
    }
  })
}

test "diagnose draws its glowing lights on black" with scenarios {
  with_tool(() => {
    process = start_command("{in_color} diagnose --fault healthy", has_terminal: true)
    process.type_text("quit\r")
    expect process.wait_for_exit(1s) == 1
    lit = screens.cells(process.terminal_output(), 80, 60)
      .flatten()
      .filter(cell => cell.mark == '●')
    expect lit.map(cell => cell.style.background) == List.filled(10, true_black)
  })
}

const prompt = "$"  // The shell prints this next, in whatever colors were left on.

test "each picture in color has a black panel, and nothing else is colored" (
  fault: Condition,
  level: u8,
) with scenarios {
  with_tool(() => {
    for (command, answers, pictures) in [
      ("show wings={level} CF --timing", "", 1),
      ("diagnose", "ok\rnonsense\rback\rquit\r", 3),
    ] {
      process = start_command("{in_color} {command} --fault {fault}", has_terminal: true)
      process.type_text(answers)
      expect process.wait_for_exit(1s) is not none
      expect_panels(screens.cells(process.terminal_output() + prompt, 100, 100), pictures)
    }
  })
}

test "play has a panel for each drawing that it prints in turn" with scenarios {
  with_tool(() => {
    process = start_command("{in_color} play --for 80ms", piped_input: "", has_terminal: true)
    expect process.wait_for_exit(1s) == 0
    expect_panels(screens.cells(process.terminal_output() + prompt, each(60, 80), 40), 2)
  })
}

test "play has a panel on its screen, and leaves no color behind" with scenarios {
  animation = each(BuiltIn.all)
  signal: unix.SignalKind? = each(none, :int, :term, :hup, :quit)
  with_tool(() => {
    process = start_command("{in_color} play {animation}", has_terminal: true)
    expect becomes_true(1s, () => screens.text_on(process).contains("Press any key to stop."))
    expect_panels(screens.cells(process.terminal_output() + prompt, 80, 24), 1)
    if signal is some(kind) { process.signal(kind) } else { process.type_text(" ") }
    expect process.wait_for_exit(1s) is not none
    expect_panels(screens.cells(process.terminal_output() + prompt, 80, 24), 0)
  })
}
