// Plays an animation in real time.
import io
import tasks
import terminal
import ./animations { Animation }
import ./circuit { Condition }
import ./driver { frames_per_second }
import ./eye { Eye }
import ./view { Canvas, Style }

// An eye blends about 40 ms of flicker, so each drawing is the average of this many frames.
const frames_per_glance = 4
const glance_time = 1s * frames_per_glance / frames_per_second

pub data Player { animation: Animation, condition: Condition, style: Style, time_limit: Duration? }

// Plays on a screen of its own, until a key is pressed or the time is up.
pub fn Player.play_on_screen(self) {
  (_, received) = terminal.full_screen(1s, _ => {
    (failure, _) = tasks.race(() => @play_until_canceled(), () => Stdin.read(64))
    if failure is some(error) { fail error }
  })

  if received is some(signal) { Signals.exit_with_signal(signal) }
}

fn Player.play_until_canceled(self) -> io.Error? {
  @play(on_screen: true) catch error {
    return if error.reason is :canceled { none } else { error }
  }

  none
}

// Prints one drawing after another, for a pipe or a file.
pub fn Player.play_as_text(self) { @play(on_screen: false) }

fn Player.play(self, on_screen: Bool) {
  var canvas = Canvas.new(), frame = 0, played = 0s, due = Clock.monotonic()
  while not (@time_limit is some(limit) and played >= limit) {
    @draw_glance(edit canvas, frame, on_screen)
    io.write_stdout(canvas.bytes())
    frame += frames_per_glance
    played += glance_time

    // After a stall it carries on from where it was, and doesn't rush to catch up.
    now = Clock.monotonic()
    due = max(due + glance_time, now)
    if tasks.sleep(due - now) is not :woke { return }
  }
}

fn Player.draw_glance(self, edit canvas: Canvas, first_frame: Size, on_screen: Bool) {
  claim never allocates

  var seen = Eye.new()
  for frame in first_frame..first_frame + frames_per_glance {
    seen.watch_frame(@animation.picture(frame), @condition)
  }

  canvas.clear()
  if on_screen {
    canvas.add("\u{1b}[H\u{1b}[?7l")  // Go to the top, and cut off lines that are too wide.
    canvas.draw(seen, @style, line_end: "\u{1b}[K\r\n")
    canvas.add("\u{1b}[K\r\nPress any key to stop.\u{1b}[J\u{1b}[?7h")
  } else {
    canvas.draw(seen, @style, line_end: "\n")
    canvas.add("\n")
  }
}
