// Where a drawing goes: down a stream, or over the one before it on a screen. All that differs
// between the two is decided here.
import ./layout { Width, full_width }

pub data Target {
  width: Width,      // A drawing is cut off here.
  overwrites: Bool,  // whether its cells may hold something already
  start: Str,
  line_end: Str,
  end: Str,
}

// Each drawing is whole, and has a blank line after it.
pub fn Target.stream() -> Target {
  claim result.width == 60 and result.start == "" and result.end == "\n"

  Target { width: full_width, overwrites: false, start: "", line_end: "\n", end: "\n" }
}

pub fn Target.screen(screen_width: Int) -> Target {
  claim result.width == if screen_width < 60 { screen_width } else { 60 }
  claim result.start == screen_start and result.end == screen_end

  // After a line that reaches the edge, the cursor is still on its last mark, so erasing the rest
  // of that line would lose the mark.
  line_end = if screen_width > full_width { erase_to_next_line } else { next_line }
  Target {
    width: min(screen_width, full_width),
    overwrites: true,
    start: screen_start,
    line_end,
    end: screen_end,
  }
}

const next_line = "\r\n"
const erase_to_next_line = "\u{1b}[K\r\n"

// Goes to the top, and stops long lines from wrapping.
const screen_start = "\u{1b}[H\u{1b}[?7l"

// Leaves a blank line, gives the hint, erases all that's after it, and lets lines wrap again.
const screen_end = "\u{1b}[K\r\nPress any key to stop.\u{1b}[J\u{1b}[?7h"
