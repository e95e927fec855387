import ./circuit { Condition }
import ./driver { Level }
import ./samples { picture_of }
import ./screens

fn drawn(levels: [Level], condition: Condition, style: Style) -> Text {
  drawing(Eye.after_frame(picture_of(levels), condition), style)
}

test "each light is drawn on the firefly and in the grid" {
  expect drawn([255, 200, 150, 100, 50, 1, 0, 0, 0, 255], :healthy, :plain) == """
              @           0
                o       *                    A B C D E F G H I J
                  + - .                    A \\ @ 0 o * + - . . .
                  . . @                    B @ \\ . . . . . . . .
            . .   . . .   . .              C . . \\ . . . . . . .
        . . . .   . . .   . . . .          D . . . \\ . . . . . .
      . . . . .   . . .   . . . . .        E . . . . \\ . . . . .
    . . . . .     . . .     . . . . .      F . . . . . \\ . . . .
    . . . .     . . . . .     . . . .      G . . . . . . \\ . . .
    . .         . . . . .         . .      H . . . . . . . \\ . .
                . . . . .                  I . . . . . . . . \\ .
                . . . . .                  J . . . . . . . . . \\
                  . . .
                    .
    """
}

test "in color, each lit light is drawn twice" (levels: [Level; 90]) {
  expect drawn(levels, :healthy, :colored).count("●") == 2 * levels.count(level => level > 0)
}

test "the brightest picture can be drawn with any fault" (condition: Condition, style: Style) {
  expect drawn([255; 90], condition, style).lines().size == firefly.rows
}

test "a light is drawn at its spot and in its cell, and is a dot just if it got no charge" (
  levels: [Level; 90],
  condition: Condition,
) {
  seen = Eye.after_frame(picture_of(levels), condition)
  lines = drawing(seen, :plain).lines()
  for spot in firefly.spots {
    on_firefly = lines[spot.row][2 * spot.column]
    expect on_firefly == lines[2 + spot.light.anode][41 + 2 * spot.light.cathode]
    expect on_firefly != ' ' and (on_firefly == '.') == (seen.charge(spot.light) == 0)
  }
}

test "a colored drawing is laid out as a plain one is" (levels: [Level; 90], condition: Condition) {
  printed = drawn(levels, condition, :colored).replace("\n", "\r\n")  // as a terminal does
  colored = screens.cells(printed, 80, firefly.rows)
    .map(row => screens.text_of(row).replace("·", ".").replace("●", "@"))
  var plain = drawn(levels, condition, :plain)
  for lit in plain_shades { plain = plain.replace(lit, "@") }
  expect colored == plain.lines().map(line => line.pad_end(80))
}

test mark {
  0, :colored   => "\u{1b}[38;5;238m·"
  1, :colored   => "\u{1b}[38;5;58m●"
  255, :colored => "\u{1b}[38;5;229m●"
  361, :colored => "\u{1b}[38;5;229m●"
  361, :plain   => "@"
}
