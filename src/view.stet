// Draws what the eye sees: the firefly, and beside it the same lights in a grid, for reading off
// their names.
import ./driver { full_level }
import ./eye { Eye }
import ./firefly
import ./wiring { Light, pin_count, pin_letter }

pub type Style = plain | colored

// From faint to bright. An unlit light is a dot.
const plain_shades = "-+*o0@"
const color_shades = [58, 64, 100, 106, 142, 148, 184, 190, 226, 227, 229]  // xterm's numbers
const unlit_color = 238

const grid_top = 1  // the row that has the cathodes' letters
const grid_left = 2 * firefly.columns + 5

// A fixed buffer, so that drawing doesn't allocate. It's about twice the largest drawing's size.
pub type Canvas { buffer: [u8; 8192] = [0; 8192], size: Size = 0 }

pub fn Canvas.new() -> Canvas { Canvas {} }

pub fn Canvas.bytes(self) -> [u8] { @buffer[..@size] }

pub fn Canvas.clear(edit self) { @size = 0 }

pub fn Canvas.add(edit self, text: [u8]) {
  @buffer[@size..@size + text.size].copy_from(text)
  @size += text.size
}

fn Canvas.push(edit self, byte: u8) {
  @buffer[@size] = byte
  @size += 1
}

pub fn Canvas.draw(edit self, eye: Eye, style: Style, line_end: Str) {
  claim never allocates

  var next_spot = 0
  for row in 0..firefly.rows {
    var width = 0
    while firefly.spots.get(next_spot) is some(spot) and spot.row == row {
      for _ in width..2 * spot.column { @push(' ') }
      @draw_light(eye.brightness(spot.light), style)
      width = 2 * spot.column + 1
      next_spot += 1
    }

    if grid_top <= row <= grid_top + pin_count {
      for _ in width..grid_left { @push(' ') }
      if row == grid_top {
        @draw_grid_heading()
      } else {
        @draw_grid_row(row - grid_top - 1, eye, style)
      }
    }

    @add(line_end)
  }
}

fn Canvas.draw_grid_heading(edit self) {
  @push(' ')
  for cathode in 0..pin_count {
    @push(' ')
    @push(u8(Int(pin_letter(cathode))))
  }
}

fn Canvas.draw_grid_row(edit self, anode: wiring.Pin, eye: Eye, style: Style) {
  @push(u8(Int(pin_letter(anode))))
  for cathode in 0..pin_count {
    @push(' ')
    if cathode == anode {
      @push('\\')
    } else {
      @draw_light(eye.brightness(Light { anode, cathode }), style)
    }
  }
}

fn Canvas.draw_light(edit self, brightness: Int, style: Style) {
  match style {
    :plain =>
      @push(if brightness == 0 { '.' } else { plain_shades[shade(brightness, plain_shades.size)] })
    :colored => {
      color = if brightness == 0 {
        unlit_color
      } else {
        color_shades[shade(brightness, color_shades.size)]
      }

      @add("\u{1b}[38;5;")
      color.write_digits(10, digit => @push(digit))
      @add(if brightness == 0 { "m·\u{1b}[m" } else { "m●\u{1b}[m" })
    }
  }
}

// A light that a fault has pushed past the full level gets the brightest shade.
fn shade(brightness: Int, shades: Int) -> Int {
  (min(brightness, full_level) - 1) * shades / full_level
}

// The lines of a drawing, with no line break after the last.
pub fn drawing(eye: Eye, style: Style) -> Text {
  var canvas = Canvas.new()
  canvas.draw(eye, style, line_end: "\n")
  canvas.bytes().utf8_lossy().trim_end()
}
