// Where a drawing's parts go. Widths and distances from the left are in the terminal's cells.
import ./firefly
import ./wiring { Pin, pin_count }

pub const grid_top = 1  // the row that has the cathodes' letters
pub const grid_left = 2 * firefly.columns + 5
pub const full_width = grid_left + 2 * pin_count + 1

pub type Width = Int where it <= full_width

pub fn cathodes_within(width: Width) -> Int {
  require width > grid_left
  claim every cathode: Pin {
    (cathode < result) == (grid_left + 2 * (cathode + 1) < width)
  }

  (width - grid_left - 1) / 2
}
