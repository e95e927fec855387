// How the commands read a cue sheet's file: its mistakes, its size and its line ends.
import server/scenarios { CommandResult, run_command, write_file }
import ../main { expect_refusal, scan_report, with_tool }
import ../settings { setting_advice }

test "a sheet that can't be used is refused, and the reason is given" with scenarios {
  command = each("show", "scan", "play --for 40ms")
  with_tool(() => {
    write_file("late.cues", "# too late\n\n40 AB\n41 fade AB=0\nlength 40\n5 tail=9\n")
    write_file("typo.cues", "length 100\n50 fade head=20 lantren=90\n")
    write_file("endless.cues", "0 AB\n")
    write_file("latin.cues", concat(["length 1 # caf", [u8(0xe9)]]))
    write_file("long.cues", "length 1".pad_end(1_000_001))
    for (file, reason) in [
      ("late.cues", "\"late.cues\": line 4: 41 is past the sheet's length"),
      ("typo.cues", "\"typo.cues\": line 2: \"lantren=90\" {setting_advice}"),
      ("endless.cues", "\"endless.cues\": there's no length line, such as: length 200"),
      ("latin.cues", "\"latin.cues\": it isn't UTF-8 text"),
      ("long.cues", "\"long.cues\": it's over 1,000,000 bytes"),
      ("lost.cues", "\"lost.cues\": no such file or folder"),
    ] {
      expect_refusal("{command} --cues {file}", reason)
    }
  })
}

test "a sheet can have just a million bytes" with scenarios {
  with_tool(() => {
    write_file("long.cues", "length 1\n0 AB".pad_end(1_000_000))
    expect run_command("show --cues long.cues") == run_command("show AB")
  })
}

test "a sheet's lines and comments can end in a lone CR" with scenarios {
  with_tool(() => {
    write_file("cr.cues", "length 10 # c\r0 AB\r5 CF\r")
    expect run_command("scan --cues cr.cues --frames 10") == scan_report(frames: "10", exact: "15")

    expect run_command("show --cues cr.cues --at 5 --timing") == CommandResult {
      stdout: """
                  @           .
                    .       .                    A B C D E F G H I J
                      . . .                    A \\ @ . . . . . . . .
                      . . .                    B . \\ . . . . . . . .
                . .   . . .   . .              C . . \\ . . @ . . . .
            . . . .   . @ .   . . . .          D . . . \\ . . . . . .
          . . . . .   . . .   . . . . .        E . . . . \\ . . . . .
        . . . . .     . . .     . . . . .      F . . . . . \\ . . . .
        . . . .     . . . . .     . . . .      G . . . . . . \\ . . .
        . .         . . . . .         . .      H . . . . . . . \\ . .
                    . . . . .                  I . . . . . . . . \\ .
                    . . . . .                  J . . . . . . . . . \\
                      . . .
                        .

        ticks  high  low
          880  A     B
          880  C     F
        78240  (all disconnected)

        """,
    }
  })
}

test "a sheet can mix LF, CR LF and a lone CR" with scenarios {
  with_tool(() => {
    write_file(
      "mixed.cues",
      "length 8\r\n0 body=90 # steady\r0 head=200\n# the flash\r8 fade lantern=240\r\r4 wings=130\r",
    )
    expect run_command("play --cues mixed.cues --for 80ms") == CommandResult {
      stdout: """
                  0           0
                    0       0                    A B C D E F G H I J
                      0 0 0                    A \\ 0 0 0 0 0 0 0 0 0
                      0 0 0                    B 0 \\ . . * * * . . .
                . .   * * *   . .              C . . \\ . * * * . . .
            . . . .   * * *   . . . .          D . . . \\ . . . * * *
          . . . . .   * * *   . . . . .        E . . . . \\ . . . . .
        . . . . .     * * *     . . . . .      F . * * * . \\ . . . .
        . . . .     + + + + +     . . . .      G . . . . + + \\ + + +
        . .         + + + + +         . .      H . . . . . . + \\ + +
                    + + + + +                  I + + . . + + + + \\ +
                    + + + + +                  J + + + + + + + + + \\
                      + + +
                        +

                  0           0
                    0       0                    A B C D E F G H I J
                      0 0 0                    A \\ 0 0 0 0 0 0 0 0 0
                      0 0 0                    B 0 \\ o o * * * o o o
                o o   * * *   o o              C o o \\ o * * * o o o
            o o o o   * * *   o o o o          D o o o \\ o o o * * *
          o o o o o   * * *   o o o o o        E o o o o \\ o o o o o
        o o o o o     * * *     o o o o o      F o * * * o \\ o o o o
        o o o o     o o o o o     o o o o      G o o o o o o \\ o o o
        o o         o o o o o         o o      H o o o o o o o \\ o o
                    o o o o o                  I o o o o o o o o \\ o
                    o o o o o                  J o o o o o o o o o \\
                      o o o
                        o


        """,
    }
  })
}

test "a refusal counts a lone CR as a line end" with scenarios {
  with_tool(() => {
    write_file("typo.cues", "length 10\r\n# head\r0 head\n\r5 lantren\r")
    expect_refusal("show --cues typo.cues", "\"typo.cues\": line 5: lantren {setting_advice}")
  })
}
