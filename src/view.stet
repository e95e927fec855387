// Draws what the eye sees: the firefly, and beside it the same lights in a grid, for reading off
// their names.
import ./driver { full_level }
import ./eye { Eye }
import ./firefly { Spot }
import ./layout { Width, cathodes_within, grid_left, grid_right, grid_top, mark_spacing }
import ./target { Target }
import ./wiring { Light, Pin, pin_count, pin_letter }

// In color, a drawing is on a black panel, so that it looks the same on any terminal. Its black is
// xterm's color 16, since a theme can change the ones below that.
pub table Style | panel_start: Str  | label_color: Str   | panel_end: Str {
  plain         | ""                | ""                 | ""
  colored       | "\u{1b}[48;5;16m" | "\u{1b}[38;5;252m" | "\u{1b}[m"
}

// From faint to bright. An unlit light is a dot.
const plain_shades: List<Text> = ["-", "+", "*", "o", "0", "@"]

const color_shades =
  [58, 64, 100, 106, 142, 148, 184, 190, 226, 227, 229].map(color => in_color("●", color))

const unlit_in_color = in_color("·", 238)

// The color is one of xterm's numbers. It stays on until the next mark, label or end of the panel.
fn in_color(text: Str, color: Int) -> Text { "\u{1b}[38;5;{color}m{text}" }

// A fixed buffer, so that drawing doesn't allocate. It's about twice the largest drawing's size.
pub type Canvas { buffer: [u8; 8192] = [0; 8192], size: Size = 0 }

pub fn Canvas.new() -> Canvas { Canvas {} }

pub fn Canvas.bytes(self) -> [u8] {
  claim without_spaces(result) == @ink()

  @buffer[..@size]
}

pub fn Canvas.clear(edit self) { @size = 0 }

pub fn Canvas.add(edit self, text: [u8]) {
  claim @size <= @buffer.size and @ink() == (old self).ink() + without_spaces(text)

  @buffer[@size..@size + text.size].copy_from(text)
  @size += text.size
  prove @bytes() == (old self).bytes() + text
}

fn Canvas.push(edit self, byte: u8) {
  claim @size <= @buffer.size and @ink() == (old self).ink() + without_spaces([byte])

  @buffer[@size] = byte
  @size += 1
}

pub fn Canvas.draw(edit self, eye: Eye, style: Style, target: Target) {
  claim never allocates
  claim @ink() == (old self).ink() + ink_of_lines(eye, style, target, firefly.rows)

  for row, spots in firefly.spots_by_row {
    @add(style.panel_start)
    @draw_line(row, spots, eye, style, target)
    @add(style.panel_end)
    @add(target.line_end)
  }
}

fn Canvas.draw_line(edit self, row: Int, spots: [Spot], eye: Eye, style: Style, target: Target) {
  claim @ink()
    == (old self).ink()
      + ink_of_spots(eye, style, spots, target.width)
      + ink_of_grid(eye, style, row, target.width)

  firefly_end = @draw_spots(spots, eye, style, target.width)
  filled = @draw_grid_line(row, firefly_end, eye, style, target.width)

  // Spaces paint the rest of the panel, and cover what was on a screen. Other lines don't need any.
  if style is :colored or target.overwrites { @add_spaces(target.width - filled) }
}

// Draws as much of a row of the firefly as fits, and returns how many cells that fills.
fn Canvas.draw_spots(edit self, spots: [Spot], eye: Eye, style: Style, width: Width) -> Int {
  claim @ink() == (old self).ink() + ink_of_spots(eye, style, spots, width)

  var filled = 0
  for done, spot in spots {
    invariant @ink() == (old self).ink() + ink_of_spots(eye, style, spots[..done], width)

    left = mark_spacing * spot.column
    if left >= width { continue }
    @add_spaces(left - filled)
    @draw_light(eye, spot.light, style)
    filled = left + 1
  }

  filled
}

// Adds what fits of the grid to a line that has some cells filled, and returns how many then are.
fn Canvas.draw_grid_line(
  edit self,
  row: Int,
  filled: Int,
  eye: Eye,
  style: Style,
  width: Width,
) -> Int {
  claim @ink() == (old self).ink() + ink_of_grid(eye, style, row, width)

  if row < grid_top or row > grid_top + pin_count or width <= grid_left { return filled }
  cathodes = cathodes_within(width)
  @add_spaces(grid_left - filled)
  if row == grid_top {
    @draw_grid_heading(cathodes, style)
  } else {
    @draw_grid_row(row - grid_top - 1, cathodes, eye, style)
  }

  grid_right(cathodes)
}

fn Canvas.add_spaces(edit self, count: Int) {
  claim @ink() == (old self).ink()

  for _ in 0..count { @push(' ') }
}

fn Canvas.draw_grid_heading(edit self, cathodes: Int, style: Style) {
  require 0 <= cathodes <= pin_count
  claim @ink() == (old self).ink() + ink_of_labels(style, pin_names[..cathodes])

  @push(' ')
  for cathode in 0..cathodes {
    invariant @ink() == (old self).ink() + ink_of_labels(style, pin_names[..cathode])

    @push(' ')
    @draw_label(u8(Int(pin_letter(cathode))), style)
  }
}

fn Canvas.draw_grid_row(edit self, anode: Pin, cathodes: Int, eye: Eye, style: Style) {
  require 0 <= cathodes <= pin_count
  claim @ink() == (old self).ink() + ink_of_grid_row(eye, style, anode, cathodes)

  @draw_label(u8(Int(pin_letter(anode))), style)
  for cathode in 0..cathodes {
    invariant @ink() == (old self).ink() + ink_of_grid_row(eye, style, anode, cathode)

    @push(' ')
    if cathode == anode {
      @draw_label('\\', style)
    } else {
      @draw_light(eye, Light { anode, cathode }, style)
    }
  }
}

fn Canvas.draw_label(edit self, label: u8, style: Style) {
  claim @ink() == (old self).ink() + ink_of_label(style, label)

  @add(style.label_color)
  @push(label)
}

fn Canvas.draw_light(edit self, eye: Eye, light: Light, style: Style) {
  claim @ink() == (old self).ink() + mark_of(eye, light, style)

  @add(mark(eye.apparent_level(light), style))
}

// What stands for a light with this apparent level. It's a dot just when the light is dark.
fn mark(level: Int, style: Style) -> Str {
  require level >= 0
  claim never panics
  claim not result.is_empty() and not result.has(' ')
  claim match style {
    :plain => result.size == 1 and (result == ".") == (level == 0)
    :colored => result.ends_with(if level == 0 { "·" } else { "●" })
  }

  match style {
    :plain => if level == 0 { "." } else { plain_shades[shade(level, plain_shades.size)] }
    :colored => if level == 0 {
      unlit_in_color
    } else {
      color_shades[shade(level, color_shades.size)]
    }
  }
}

// A light that a fault has pushed past the full level gets the brightest shade.
fn shade(level: Int, shades: Int) -> Int {
  claim if level > 0 and shades > 0 { 0 <= result < shades }

  (min(level, full_level) - 1) * shades / full_level
}

// All that's on the canvas but its spaces, which only tests look at.
pub spec fn Canvas.ink(self) -> [u8] { without_spaces(@buffer[..min(@size, @buffer.size)]) }

pub spec fn without_spaces(text: [u8]) -> [u8] { text.filter(byte => byte != ' ') }

// Each line has the marks of that row of the firefly, and then its part of the grid, as far as
// they fit.
pub spec fn ink_of_lines(eye: Eye, style: Style, target: Target, lines: Int) -> [u8] {
  require 0 <= lines <= firefly.rows

  if lines == 0 { return [] }
  ink_of_lines(eye, style, target, lines - 1)
    + without_spaces(style.panel_start)
    + ink_of_spots(eye, style, firefly.spots_by_row[lines - 1], target.width)
    + ink_of_grid(eye, style, lines - 1, target.width)
    + without_spaces(style.panel_end)
    + without_spaces(target.line_end)
}

spec fn ink_of_spots(eye: Eye, style: Style, spots: [Spot], width: Width) -> [u8] {
  spots.flat_map(spot => {
    if mark_spacing * spot.column < width { mark_of(eye, spot.light, style) } else { [] }
  })
}

const pin_names: [u8] = "ABCDEFGHIJ".bytes

spec fn ink_of_grid(eye: Eye, style: Style, row: Int, width: Width) -> [u8] {
  if width <= grid_left { return [] }
  cathodes = cathodes_within(width)
  anode = row - grid_top - 1
  if row == grid_top { return ink_of_labels(style, pin_names[..cathodes]) }
  if 0 <= anode < pin_count { ink_of_grid_row(eye, style, anode, cathodes) } else { [] }
}

spec fn ink_of_grid_row(eye: Eye, style: Style, anode: Pin, cathodes: Int) -> [u8] {
  require 0 <= cathodes <= pin_count

  if cathodes == 0 { return ink_of_label(style, pin_names[anode]) }
  cathode = cathodes - 1
  ink_of_grid_row(eye, style, anode, cathode)
    + if cathode == anode {
      ink_of_label(style, '\\')
    } else {
      mark_of(eye, Light { anode, cathode }, style)
    }
}

spec fn ink_of_labels(style: Style, labels: [u8]) -> [u8] {
  labels.flat_map(label => ink_of_label(style, label))
}

spec fn ink_of_label(style: Style, label: u8) -> [u8] {
  without_spaces(style.label_color) + without_spaces([label])
}

pub spec fn mark_of(eye: Eye, light: Light, style: Style) -> [u8] {
  mark(eye.apparent_level(light), style).bytes
}

// The lines of a drawing, with no line break after the last.
pub fn drawing(eye: Eye, style: Style) -> Text {
  var canvas = Canvas.new()
  canvas.draw(eye, style, Target.stream())
  canvas.bytes().utf8_lossy().trim_end()
}
