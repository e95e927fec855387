// Helps tests to see what a terminal would show.
import extra/tui
import server/scenarios { HostProcess }

pub data Cell { mark: Char = ' ', style: tui.Style = tui.Style {} }

// Every cell of a terminal of this size that has been sent the output, by row and then column.
pub fn cells(output: Str, width: tui.Dimension, height: tui.Dimension) -> List<List<Cell>> {
  var pane = tui.Pane.new(width, height, 0)
  for index, piece in output.split_text(erase_rest).list() {
    if index > 0 { erase_rest_of_line(edit pane) }
    _ = pane.push(piece)
  }

  pane.frame(0).runs().map(runs => {
    var row =
      runs.flat_map(run => run.text.char_list().map(mark => Cell { mark, style: run.style }))
    row.grow_to(width, Cell {})
    row
  })
}

const erase_rest = "\u{1b}[K"

// After a full line, a Pane's cursor is past the last column. That of tmux or Vim stays on it, so
// they erase that column too. To do the same, this moves the cursor to where the Pane reports it.
fn erase_rest_of_line(edit pane: tui.Pane) {
  position = pane.push("\u{1b}[6n")
  _ = pane.push(position.replace("R", "H") + erase_rest)
}

// A theme can change the colors below 16, including the one that's called black.
pub const true_black = tui.Color.numbered(16)

pub fn text_of(row: [Cell]) -> Text { row.map(cell => "{cell.mark}").join("") }

// What a process has on its terminal of 80 by 24, with no spaces at the ends of the lines.
pub fn text_on(process: HostProcess) -> Text {
  cells(process.terminal_output(), 80, 24).map(row => "{text_of(row).trim_end()}\n").join("")
}

const panel_width = 60
const panel_height = 14

// The screen has this many pictures, each on a black panel, and all else is in its own colors.
pub fn expect_panels(screen: [List<Cell>], count: Int) {
  var tops = List<Int>()
  for index, row in screen {
    if text_of(row).contains("A B C D E F G H I J") { tops.push(index - 1) }
  }

  expect tops.size == count
  for index, row in screen {
    for column, cell in row {
      if column < panel_width and tops.any(top => top <= index < top + panel_height) {
        expect cell.style == tui.Style { color: cell.style.color, background: true_black }
        if cell.mark is 'A'..='J' | '\\' { expect cell.style.color is :numbered(250..=255) }
      } else {
        expect cell.style == tui.Style {}
      }
    }
  }
}
