// What show draws and lists: from settings, from a sheet, and then dimmed.
import server/scenarios { CommandResult, run_command, write_file }
import ../main { expect_refusal_naming, glow, with_tool }

test "show draws the lights that are set, and lists the timing" with scenarios {
  with_tool(() => {
    shown = run_command("show 'A*=128' AB AJ=0 cf=1 --timing").stdout
    expect shown.contains("A \\ @ * * * * * * * .\n")
    expect shown.contains("C . . \\ . . - . . . .\n")
    expect shown.ends_with("""
      ticks  high  low
       1776  A     B C D E F G H I
        658  A     B
          1  C     F
      77565  (all disconnected)

      """)
  })
}

test "show draws a fault's ghosts" with scenarios {
  with_tool(() => {
    shown = run_command("show AB --fault open:AB").stdout
    expect shown.contains("A \\ . * * * * * * * *\n")
    expect shown.contains("J . * . . . . . . . \\\n")
  })
}

test "show draws a short's ghosts, and accepts --timing twice" with scenarios {
  with_tool(() => {
    expect run_command("show CA=200 BF=120 JI=9 --timing --fault short:CF --timing")
      == CommandResult {
        stdout: """
                    .           .
                      .       .                    A B C D E F G H I J
                        . . .                    A \\ . . . . . . . . .
                        . . .                    B . \\ + . . + . . . .
                  + .   . + .   . .              C o . \\ . . . . . . .
              . o . .   . . .   . . . .          D . . . \\ . . . . . .
            . . . . .   . . .   . . . . .        E . . . . \\ . . . . .
          . . . . o     . . .     . . . . .      F o . . . . \\ . . . .
          . . . .     . . . . .     . . . .      G . . . . . . \\ . . .
          . .         . . . . .         . .      H . . . . . . . \\ . .
                      . . . . .                  I . . . . . . . . \\ .
                      . . . . .                  J . . . . . . . . - \\
                        . . .
                          -

          ticks  high  low
            195  B     F
            542  C     A
              2  J     I
          79261  (all disconnected)

          """,
      }
  })
}

test "show takes the firefly's parts" with scenarios {
  with_tool(() => {
    expect run_command("show Wings=100 lantern 'J*=0' head=30 body=180") == CommandResult {
      stdout: """
                  -           -
                    -       -                    A B C D E F G H I J
                      - - -                    A \\ - - - - - - - - -
                      - - -                    B - \\ * * 0 0 0 * * *
                * *   0 0 0   * *              C * * \\ * 0 0 0 * * *
            * * * *   0 0 0   * * * *          D * * * \\ * * * 0 0 0
          * * * * *   0 0 0   * * * * *        E * * * * \\ * * * * *
        * * * * *     0 0 0     * * * * *      F * 0 0 0 * \\ * * * *
        * * * *     @ @ @ @ @     * * * *      G * * * * @ @ \\ @ @ @
        * *         @ @ @ @ @         * *      H * * * * * * @ \\ @ @
                    @ @ @ @ @                  I @ @ * * @ @ @ @ \\ @
                    . . . . .                  J . . . . . . . . . \\
                      . . .
                        .

        """,
    }
  })
}

test "show names a bad setting" with scenarios {
  word = each("wing", "tail=9", "head=256", "AA")
  with_tool(() => expect_refusal_naming("show AB {word} CF", word))
}

test "a light's second setting in show wins" with scenarios {
  with_tool(() => {
    expect run_command("show AB=40 CF AB=200 CF --fault open:CF --timing") == CommandResult {
      stdout: """
                  0           .
                    .       .                    A B C D E F G H I J
                      * . .                    A \\ 0 . . . * . . . .
                      . . .                    B . \\ . . . * . . . .
                . .   . * .   . .              C * * \\ * * . * * * *
            . * * *   * . *   * * * .          D . . . \\ . * . . . .
          . . . * .   . . .   . . . . *        E . . . . \\ * . . . .
        . . . . .     . . .     . . . . .      F . . . . . \\ . . . .
        . . . .     . * . . .     . . . .      G . . . . . * \\ . . .
        . *         . . . . .         . .      H . . . . . * . \\ . .
                    . * . . .                  I . . . . . * . . \\ .
                    . . . . .                  J . . . . . * . . . \\
                      * . .
                        .

        ticks  high  low
          542  A     B
          880  C     F
        78578  (all disconnected)

        """,
    }
  })
}

test "show draws a sheet's frame, in any round" with scenarios {
  with_tool(() => {
    write_file("glow.cues", glow)
    frame = each(130, 330, 9_223_372_036_854_775_730)
    expect run_command("show --cues glow.cues --at {frame} --timing") == CommandResult {
      stdout: """
                  @           .
                    .       .                    A B C D E F G H I J
                      . . .                    A \\ @ . . . . . . . .
                      . . .                    B . \\ + + + + + + + +
                + +   + + +   + +              C + + \\ + + + + + + +
            + + + +   + + +   + + + +          D + + + \\ + + + + + +
          + + + + +   + + +   + + + + +        E + + + + \\ + + + + +
        + + + + +     + + +     + + + + +      F + + + + + \\ + + + +
        + + + +     0 0 0 0 0     + + + +      G + + + + 0 0 \\ 0 0 0
        + +         0 0 0 0 0         + +      H + + + + + + 0 \\ 0 0
                    0 0 0 0 0                  I 0 0 + + 0 0 0 0 \\ 0
                    0 0 0 0 0                  J 0 0 0 0 0 0 0 0 0 \\
                      0 0 0
                        0

        ticks  high  low
          880  A     B
          272  B     C D E F G H I J
          265  B     C D H I J
          306  C     A B D E F G H I J
          318  C     A B D H I J
          306  D     A B C E F G H I J
          318  D     A B C E F G
          783  E     A B C D F G H I J
          306  F     A B C D E G H I J
          318  F     A E G H I J
          783  G     A B C D E F H I J
         1710  G     E F H I J
          783  H     A B C D E F G I J
         1026  H     G I J
          783  I     A B C D E F G H J
         2394  I     A B E F G H J
         3861  J     A B C D E F G H I
        64588  (all disconnected)

        """,
    }
  })
}

test "show takes a sheet's lines in any order, and the later of two cues wins" with scenarios {
  with_tool(() => {
    write_file(
      "ties.cues",
      "# out of order\r\n10 FADE ab=100\tAC=200 AE=200\r\n\r\n0 AB=201 ad=90\r\n"
        + "10 AC=200 # no fade after all\r\n4 AE=20\r\n10 AD=0\r\n10 fade AD=10 AF=1\r\n"
        + "0 fade BA=70\r\nLENGTH 12\r\n",
    )
    expect run_command("show --cues ties.cues --at 7 --timing") == CommandResult {
      stdout: """
                  o           .
                    -       *                    A B C D E F G H I J
                      . . .                    A \\ o . - * . . . . .
                      . . +                    B + \\ . . . . . . . .
                . .   . . .   . .              C . . \\ . . . . . . .
            . . . .   . . .   . . . .          D . . . \\ . . . . . .
          . . . . .   . . .   . . . . .        E . . . . \\ . . . . .
        . . . . .     . . .     . . . . .      F . . . . . \\ . . . .
        . . . .     . . . . .     . . . .      G . . . . . . \\ . . .
        . .         . . . . .         . .      H . . . . . . . \\ . .
                    . . . . .                  I . . . . . . . . \\ .
                    . . . . .                  J . . . . . . . . . \\
                      . . .
                        .

        ticks  high  low
           48  A     B D E
          296  A     B E
           65  A     B
           67  B     A
        79524  (all disconnected)

        """,
    }
  })
}

test "show draws a sheet's first frame by default, with a fault's ghosts" with scenarios {
  with_tool(() => {
    write_file("one.cues", "length 50\n0 CF\n25 fade all=255\n")
    expect run_command("show --cues one.cues --fault open:CF") == CommandResult {
      stdout: """
                  .           .
                    .       .                    A B C D E F G H I J
                      * . .                    A \\ . . . . * . . . .
                      . . .                    B . \\ . . . * . . . .
                . .   . * .   . .              C * * \\ * * . * * * *
            . * * *   * . *   * * * .          D . . . \\ . * . . . .
          . . . * .   . . .   . . . . *        E . . . . \\ * . . . .
        . . . . .     . . .     . . . . .      F . . . . . \\ . . . .
        . . . .     . * . . .     . . . .      G . . . . . * \\ . . .
        . *         . . . . .         . .      H . . . . . * . \\ . .
                    . * . . .                  I . . . . . * . . \\ .
                    . . . . .                  J . . . . . * . . . \\
                      * . .
                        .

        """,
    }
  })
}

test "show dims its settings, and lists the dimmed steps" with scenarios {
  with_tool(() => {
    expect run_command("show AB=200 AC=100 lantern=160 --brightness 50 --timing") == CommandResult {
      stdout: """
                  *           +
                    .       .                    A B C D E F G H I J
                      . . .                    A \\ * + . . . . . . .
                      . . .                    B . \\ . . . . . . . .
                . .   . . .   . .              C . . \\ . . . . . . .
            . . . .   . . .   . . . .          D . . . \\ . . . . . .
          . . . . .   . . .   . . . . .        E . . . . \\ . . . . .
        . . . . .     . . .     . . . . .      F . . . . . \\ . . . .
        . . . .     + + + + +     . . . .      G . . . . + + \\ + + +
        . .         + + + + +         . .      H . . . . . . + \\ + +
                    + + + + +                  I + + . . + + + + \\ +
                    + + + + +                  J + + + + + + + + + \\
                      + + +
                        +

        ticks  high  low
           68  A     B C
          102  A     B
          435  G     E F H I J
          261  H     G I J
          609  I     A B E F G H J
          783  J     A B C D E F G H I
        77742  (all disconnected)

        """,
    }
  })
}

test "a fault acts on the dimmed picture" with scenarios {
  with_tool(() => {
    expect run_command("show CF=250 head=150 --brightness 60 --fault open:CF --timing")
      == CommandResult {
        stdout: """
                    *           *
                      *       *                    A B C D E F G H I J
                        * * *                    A \\ * * * * * * * * *
                        * * *                    B * \\ . . . + . . . .
                  . .   . + .   . .              C + + \\ + + . + + + +
              . + + +   + . +   + + + .          D . . . \\ . + . . . .
            . . . + .   . . .   . . . . +        E . . . . \\ + . . . .
          . . . . .     . . .     . . . . .      F . . . . . \\ . . . .
          . . . .     . + . . .     . . . .      G . . . . . + \\ . . .
          . +         . . . . .         . .      H . . . . . + . \\ . .
                      . + . . .                  I . . . . . + . . \\ .
                      . . . . .                  J . . . . . + . . . \\
                        + . .
                          .

          ticks  high  low
            990  A     B C D E F G H I J
            110  B     A
            305  C     F
          78595  (all disconnected)

          """,
      }
  })
}

test "full brightness changes nothing" with scenarios {
  with_tool(() => {
    expect run_command("show AB=37 CF=254 JI --brightness 100 --timing") == CommandResult {
      stdout: """
                  -           .
                    .       .                    A B C D E F G H I J
                      . . .                    A \\ - . . . . . . . .
                      . . .                    B . \\ . . . . . . . .
                . .   . . .   . .              C . . \\ . . @ . . . .
            . . . .   . @ .   . . . .          D . . . \\ . . . . . .
          . . . . .   . . .   . . . . .        E . . . . \\ . . . . .
        . . . . .     . . .     . . . . .      F . . . . . \\ . . . .
        . . . .     . . . . .     . . . .      G . . . . . . \\ . . .
        . .         . . . . .         . .      H . . . . . . . \\ . .
                    . . . . .                  I . . . . . . . . \\ .
                    . . . . .                  J . . . . . . . . @ \\
                      . . .
                        @

        ticks  high  low
           19  A     B
          874  C     F
          880  J     I
        78227  (all disconnected)

        """,
    }
  })
}

test "a sheet's fade is worked out before it's dimmed" with scenarios {
  with_tool(() => {
    write_file("fade.cues", "length 200\n0 body=80\n100 fade lantern=255\n200 fade lantern=0\n")
    expect run_command("show --cues fade.cues --at 263 --brightness 75 --timing") == CommandResult {
      stdout: """
                  .           .
                    .       .                    A B C D E F G H I J
                      . . .                    A \\ . . . . . . . . .
                      . . .                    B . \\ . . + + + . . .
                . .   + + +   . .              C . . \\ . + + + . . .
            . . . .   + + +   . . . .          D . . . \\ . . . + + +
          . . . . .   + + +   . . . . .        E . . . . \\ . . . . .
        . . . . .     + + +     . . . . .      F . + + + . \\ . . . .
        . . . .     * * * * *     . . . .      G . . . . * * \\ * * *
        . .         * * * * *         . .      H . . . . . . * \\ * *
                    * * * * *                  I * * . . * * * * \\ *
                    * * * * *                  J * * * * * * * * * \\
                      * * *
                        *

        ticks  high  low
          147  B     E F G
          147  C     E F G
          147  D     H I J
          147  F     B C D
          975  G     E F H I J
          585  H     G I J
         1365  I     A B E F G H J
         1755  J     A B C D E F G H I
        74732  (all disconnected)

        """,
    }
  })
}

test "show draws a dimmed level as it does that level, and keeps a faint light on" with scenarios {
  with_tool(() => {
    expect run_command("show AB=200 --brightness 50") == run_command("show AB=100")
    expect run_command("show AB=1 CF --brightness 1 --timing")
      == run_command("show AB=1 CF=3 --timing")
  })
}

test "show dims a sheet at the largest frame that it accepts" with scenarios {
  with_tool(() => {
    write_file(
      "far.cues",
      "\u{feff}length 0300\n0 head=1 body=120\n20 fade lantern=250\n300 fade lantern=0\n",
    )
    frame = 9_223_372_036_854_775_807
    expect run_command("show --cues far.cues --at {frame} --brightness 40 --timing")
      == CommandResult {
        stdout: """
                    -           -
                      -       -                    A B C D E F G H I J
                        - - -                    A \\ - - - - - - - - -
                        - - -                    B - \\ . . + + + . . .
                  . .   + + +   . .              C . . \\ . + + + . . .
              . . . .   + + +   . . . .          D . . . \\ . . . + + +
            . . . . .   + + +   . . . . .        E . . . . \\ . . . . .
          . . . . .     + + +     . . . . .      F . + + + . \\ . . . .
          . . . .     - - - - -     . . . .      G . . . . - - \\ - - -
          . .         - - - - -         . .      H . . . . . . - \\ - -
                      - - - - -                  I - - . . - - - - \\ -
                      - - - - -                  J - - - - - - - - - \\
                        - - -
                          -

          ticks  high  low
              9  A     B C D E F G H I J
              4  B     A E F G
             93  B     E F G
             96  C     E F G
             96  D     H I J
             96  F     B C D
             85  G     E F H I J
             51  H     G I J
            119  I     A B E F G H J
            153  J     A B C D E F G H I
          79198  (all disconnected)

          """,
      }
  })
}
