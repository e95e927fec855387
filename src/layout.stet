// Where a drawing's parts go. Widths and distances from the left are in the terminal's cells.
import ./firefly
import ./wiring { Pin, pin_count }

// From one mark to the next along a line. A cell is about half as wide as it's tall, so a space
// after each mark keeps the firefly in proportion.
pub const mark_spacing = 2

pub const grid_top = 1  // the row that has the cathodes' letters
pub const grid_left = mark_spacing * firefly.columns + grid_margin
pub const full_width = grid_right(pin_count)

const grid_margin = 5

// Where a line of the grid ends, after its anode's letter and this many marks.
pub fn grid_right(cathodes: Int) -> Int { grid_left + 1 + mark_spacing * cathodes }

pub type Width = Int where it <= full_width

pub fn cathodes_within(width: Width) -> Int {
  require width > grid_left
  claim every cathode: Pin {
    (cathode < result) == (grid_left + mark_spacing * (cathode + 1) < width)
  }

  (width - grid_left - 1) / mark_spacing
}
