import ./circuit { Condition }
import ./driver { Level, Picture }
import ./wiring { all_lights }

fn drawn(levels: [Level], condition: Condition, style: Style) -> Text {
  var picture = Picture.dark(), seen = Eye.new()
  for index, level in levels { picture.set(all_lights[index], level) }
  seen.watch_frame(picture, condition)
  drawing(seen, style)
}

test "each light is drawn on the firefly and in the grid" {
  expect drawn([255, 200, 150, 100, 50, 1, 0, 0, 0, 255], :healthy, :plain) == """
              @           0
                o       *                    A B C D E F G H I J
                  + - .                    A \\ @ 0 o * + - . . .
                  . . @                    B @ \\ . . . . . . . .
            . .   . . .   . .              C . . \\ . . . . . . .
        . . . .   . . .   . . . .          D . . . \\ . . . . . .
      . . . . .   . . .   . . . . .        E . . . . \\ . . . . .
    . . . . .     . . .     . . . . .      F . . . . . \\ . . . .
    . . . .     . . . . .     . . . .      G . . . . . . \\ . . .
    . .         . . . . .         . .      H . . . . . . . \\ . .
                . . . . .                  I . . . . . . . . \\ .
                . . . . .                  J . . . . . . . . . \\
                  . . .
                    .
    """
}

test "in color, each lit light is drawn twice" (levels: [Level; 90]) {
  expect drawn(levels, :healthy, :colored).count("●") == 2 * levels.count(level => level > 0)
}

test "the brightest picture can be drawn with any fault" (condition: Condition, style: Style) {
  expect drawn([255; 90], condition, style).lines().size == firefly.rows
}
