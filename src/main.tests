// These tests run the real main on a simulated machine.
import server/scenarios { CommandResult, run_command }

fn with_tool(scene: fn()) { scenarios.run(main, autostart: false, scene) }

test "show draws the lights that are set, and lists the timing" with scenarios {
  with_tool(() => {
    shown = run_command("show 'A*=128' AB AJ=0 cf=1 --timing").stdout
    expect shown.contains("A \\ @ * * * * * * * .\n")
    expect shown.contains("C . . \\ . . - . . . .\n")
    expect shown.ends_with("""
      ticks  high  low
       1776  A     B C D E F G H I
        658  A     B
          1  C     F
      77565  (all disconnected)

      """)
  })
}

test "show draws a fault's ghosts" with scenarios {
  with_tool(() => {
    shown = run_command("show AB --fault open:AB").stdout
    expect shown.contains("A \\ . * * * * * * * *\n")
    expect shown.contains("J . * . . . . . . . \\\n")
  })
}

test "scan reports what the lights got" with scenarios {
  with_tool(() => {
    expect run_command("scan fill --frames 6 --fault open:AB") == CommandResult {
      stdout: """
        Frames scanned: 6, in 0 ms
        Counting each light once in each frame:
          lit exactly as requested: 0
          too bright or too dim: 1
          requested but dark: 6
          ghost glows: 80

        """,
    }
  })
}

test "a wrong command line is refused" with scenarios {
  arguments = each(
    "",
    "show",
    "show AA",
    "show AB=256",
    "show AB=-1",
    "show AB=",
    "show AB --fault AB",
    "scan disco",
    "scan --frames -1",
  )
  with_tool(() => {
    refused = run_command(arguments)
    expect refused.exit_code == 2 and refused.stdout == "" and refused.stderr != ""
  })
}
