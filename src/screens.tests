// Helps tests to see what a terminal would show.
import extra/tui

pub data Cell { mark: Char = ' ', style: tui.Style = tui.Style {} }

// Every cell of a terminal of this size that has been sent the output, by row and then column.
pub fn cells(output: Str, columns: tui.Dimension, rows: tui.Dimension) -> List<List<Cell>> {
  var pane = tui.Pane.new(columns, rows, 0)
  _ = pane.push(output.replace("\n", "\r\n"))
  pane.frame(0).runs().map(runs => {
    var row = runs.flat_map(run => run.text.char_list().map(mark => Cell { mark, style: run.style }))
    row.grow_to(columns, Cell {})
    row
  })
}

// A theme can change the colors below 16, including the one that's called black.
pub const true_black = tui.Color.numbered(16)
