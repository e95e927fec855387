// What play prints to a pipe. on_terminal.tests has its screen.
import server/scenarios { CommandResult, run_command, start_command, write_file }
import ../main { with_tool }

test "play prints 25 drawings a second to a pipe, each an average of four frames" with scenarios {
  with_tool(() => {
    start = Clock.monotonic()
    drawings = run_command("play fill --for 1s").stdout.trim_end().split_text("\n\n").list()
    expect 1s <= Clock.monotonic() - start < 1100ms
    expect drawings.size == 25
    expect drawings[2].contains("A \\ 0 0 o . . . . . .\n")  // AD is on in two of frames 8 to 11.
  })
}

test "play ends when its reader goes away" with scenarios {
  with_tool(() => {
    process = start_command("play")
    process.close_output()
    expect process.wait_for_exit(1s) == 141
  })
}

test "play takes the swarm by default, and rounds its time up to a whole drawing" with scenarios {
  with_tool(() => {
    expect run_command("play --for 100ms") == CommandResult {
      stdout: """
                  -           .
                    .       .                    A B C D E F G H I J
                      . . .                    A \\ - . . . . . . . .
                      . . .                    B . \\ . . . . . . . .
                . .   . . .   . .              C . . \\ . . . . . . .
            . . . .   . . .   . . . .          D . . . \\ . . . . . .
          . . . . .   . . .   . . . . .        E . . . . \\ . . . . .
        . . . . .     . . .     . . . . .      F . . . . . \\ . . . .
        . . . .     . . . . .     - . . .      G . . . . . . \\ . . .
        . .         . . . . .         . .      H - . . . . . . \\ . .
                    . . . . .                  I . . . . . . . . \\ .
                    . . . . .                  J . . . . . . . . . \\
                      . . .
                        .

                  *           .
                    .       .                    A B C D E F G H I J
                      . . .                    A \\ * . . . . . . . .
                      . . .                    B . \\ . . . . . . . .
                . .   . . .   . .              C . . \\ . . . . . . .
            . . . .   . . .   . . . .          D . . . \\ . . . . . .
          . . . . .   . . .   . . . . .        E . . . . \\ . + . . .
        + . . . .     . . .     . . . . .      F . . . . . \\ . . . .
        . . - .     . . . . .     * + . .      G . . - . . . \\ . . .
        . .         . . . . .         . .      H * + . . . . . \\ . .
                    . . . . .                  I . . . . . . . . \\ .
                    . . . . .                  J . . . . . . . - . \\
                      . . -
                        .

                  0           .
                    .       .                    A B C D E F G H I J
                      . . .                    A \\ 0 . . . . . . . .
                      . . .                    B . \\ . . . . . . . .
                . .   . . .   . .              C . . \\ . . . . . . .
            . . . .   . . .   . . . .          D . . . \\ . . . + . .
          . . . . .   + . .   . . . . .        E . . . . \\ . o . . .
        o . . . .     . - .     . . . . .      F . . - . . \\ . . . .
        . . * .     . . . . .     0 o . .      G . . * . . . \\ . . .
        . .         . . . . .         . .      H 0 o . . . . . \\ . .
                    . . . . .                  I . . . . . . . . \\ .
                    . . . . .                  J . . . . . . . * . \\
                      . . *
                        .


        """,
    }
  })
}

test "a fault acts on a built-in animation" with scenarios {
  with_tool(() => {
    expect run_command("play flight --fault open:CF --for 40ms") == CommandResult {
      stdout: """
                  +           +
                    +       +                    A B C D E F G H I J
                      + + +                    A \\ + + + + + + + + +
                      + + +                    B + \\ . . + + + . . -
                . .   + + +   . .              C . . \\ . + . + . . .
            - . . .   + . +   . . . -          D - - - \\ . . . + + +
          - - . . .   + + +   . . . - -        E . . . - \\ - + - - .
        + - - . .     + + +     . . - - +      F . + + + . \\ . - - +
        + - - .     - - - - -     . - - +      G + - - . - - \\ - - -
        + -         - - - - -         - +      H . - - + + - - \\ - -
                    - - - - -                  I - - - + - - - - \\ -
                    - - - - -                  J - - - - - + + + + \\
                      + + +
                        +


        """,
    }
  })
}

test "a drawing of play can cross a sheet's end" with scenarios {
  with_tool(() => {
    write_file(
      "short.cues",
      "length 3\n0 head\n1 head=0\n2 wings=200\n3 fade lantern=255\n3 body\n",
    )
    expect run_command("play --cues short.cues --for 80ms") == CommandResult {
      stdout: """
                  0           0
                    0       0                    A B C D E F G H I J
                      0 0 0                    A \\ 0 0 0 0 0 0 0 0 0
                      0 0 0                    B 0 \\ * * . . . * * *
                * *   . . .   * *              C * * \\ * . . . * * *
            * * * *   . . .   * * * *          D * * * \\ * * * . . .
          * * * * *   . . .   * * * * *        E * * * * \\ * * * * *
        * * * * *     . . .     * * * * *      F * . . . * \\ * * * *
        * * * *     * * * * *     * * * *      G * * * * * * \\ * * *
        * *         * * * * *         * *      H * * * * * * * \\ * *
                    * * * * *                  I * * * * * * * * \\ *
                    * * * * *                  J * * * * * * * * * \\
                      * * *
                        *

                  *           *
                    *       *                    A B C D E F G H I J
                      * * *                    A \\ * * * * * * * * *
                      * * *                    B * \\ * * . . . * * *
                * *   . . .   * *              C * * \\ * . . . * * *
            * * * *   . . .   * * * *          D * * * \\ * * * . . .
          * * * * *   . . .   * * * * *        E * * * * \\ * * * * *
        * * * * *     . . .     * * * * *      F * . . . * \\ * * * *
        * * * *     * * * * *     * * * *      G * * * * * * \\ * * *
        * *         * * * * *         * *      H * * * * * * * \\ * *
                    * * * * *                  I * * * * * * * * \\ *
                    * * * * *                  J * * * * * * * * * \\
                      * * *
                        *


        """,
    }
  })
}

test "play draws a held frame just as show does" with scenarios {
  options = "--cues held.cues --fault {each("healthy", "open:CF", "short:CF")}"
  with_tool(() => {
    write_file("held.cues", "length 8\n0 CF\n4 wings=80 CF=0\n")
    shown = [0, 4, 8].map(frame => run_command("show {options} --at {frame}").stdout + "\n")
    expect run_command("play {options} --for 120ms").stdout == shown.join("")
  })
}

test "play dims a built-in animation" with scenarios {
  with_tool(() => {
    expect run_command("play fill --for 80ms --brightness 50") == CommandResult {
      stdout: """
                  *           .
                    .       .                    A B C D E F G H I J
                      . . .                    A \\ * . . . . . . . .
                      . . .                    B . \\ . . . . . . . .
                . .   . . .   . .              C . . \\ . . . . . . .
            . . . .   . . .   . . . .          D . . . \\ . . . . . .
          . . . . .   . . .   . . . . .        E . . . . \\ . . . . .
        . . . . .     . . .     . . . . .      F . . . . . \\ . . . .
        . . . .     . . . . .     . . . .      G . . . . . . \\ . . .
        . .         . . . . .         . .      H . . . . . . . \\ . .
                    . . . . .                  I . . . . . . . . \\ .
                    . . . . .                  J . . . . . . . . . \\
                      . . .
                        .

                  *           *
                    .       .                    A B C D E F G H I J
                      . . .                    A \\ * * . . . . . . .
                      . . .                    B . \\ . . . . . . . .
                . .   . . .   . .              C . . \\ . . . . . . .
            . . . .   . . .   . . . .          D . . . \\ . . . . . .
          . . . . .   . . .   . . . . .        E . . . . \\ . . . . .
        . . . . .     . . .     . . . . .      F . . . . . \\ . . . .
        . . . .     . . . . .     . . . .      G . . . . . . \\ . . .
        . .         . . . . .         . .      H . . . . . . . \\ . .
                    . . . . .                  I . . . . . . . . \\ .
                    . . . . .                  J . . . . . . . . . \\
                      . . .
                        .


        """,
    }
  })
}

test "play dims a sheet, and a fault acts on that" with scenarios {
  with_tool(() => {
    write_file("beat.cues", "length 6\n0 wings=100 lantern=250\n3 wings=200\n5 lantern=0\n")
    expect run_command("play --cues beat.cues --for 80ms --fault short:GE --brightness 80")
      == CommandResult {
        stdout: """
                    .           .
                      .       .                    A B C D E F G H I J
                        . . .                    A \\ . . . . . . . . .
                        . . .                    B . \\ * * . . . * * *
                  * *   . . .   * *              C * * \\ * . . . * * *
              * * * *   . . .   * * * *          D * * * \\ * * * . . .
            * * * * *   . . .   . . . . .        E . . . . \\ . . . . .
          . . . . *     . . .     * * * * *      F * . . . * \\ * * * *
          . . . .     . . . . .     * * * *      G . . . . . . \\ . . .
          0 *         0 0 0 0 0         * *      H * * * * 0 * 0 \\ 0 0
                      0 0 0 0 0                  I 0 0 * * 0 0 0 0 \\ 0
                      0 0 0 0 0                  J 0 0 0 0 0 0 0 0 0 \\
                        0 0 0
                          0

                    .           .
                      .       .                    A B C D E F G H I J
                        . . .                    A \\ . . . . . . . . .
                        . . .                    B . \\ * * . . . * * *
                  * *   . . .   * *              C * * \\ * . . . * * *
              * * * *   . . .   * * * *          D * * * \\ * * * . . .
            * * * * *   . . .   + + + + .        E + + + + \\ . . . . .
          . . . . *     . . .     * * * * *      F * . . . * \\ * * * *
          + + + +     . . . . .     * * * *      G + + + + . . \\ . . .
          0 *         0 o o 0 0         * *      H * * * * 0 * 0 \\ o o
                      0 0 0 0 0                  I 0 0 * * 0 0 0 0 \\ 0
                      0 0 0 0 0                  J 0 0 0 0 0 0 0 0 0 \\
                        0 0 0
                          0


          """,
      }
  })
}

test "play draws a dimmed frame just as show does, and for as long as ever" with scenarios {
  fault = each("healthy", "open:CF", "short:CF")
  options = "--cues held.cues --fault {fault} --brightness {each(1, 33, 99)}"
  with_tool(() => {
    write_file("held.cues", "length 8\n0 CF CG=250\n4 wings=80 CF=1\n")
    shown = [0, 4, 8].map(frame => run_command("show {options} --at {frame}").stdout + "\n")
    start = Clock.monotonic()
    expect run_command("play {options} --for 120ms").stdout == shown.join("")
    expect 120ms <= Clock.monotonic() - start < 160ms
  })
}
