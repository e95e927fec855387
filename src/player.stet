// Plays an animation in real time.
import io
import tasks
import terminal { Screen }
import ./animations { Animation, most_frames }
import ./circuit { Condition }
import ./driver { Level, Picture, frame_ticks, frames_per_second }
import ./eye { Eye, frame_charge }
import ./firefly
import ./target { Target }
import ./view { Canvas, Style }
import ./wiring { Light }

// An eye blends about 40 ms of flicker, so each drawing is the average of this many frames.
const frames_per_glance = 4
const glance_time = 1s * frames_per_glance / frames_per_second

pub data Player { animation: Animation, condition: Condition, style: Style, time_limit: Duration? }

// Plays on a screen of its own, until a key is pressed or the time is up.
pub fn Player.play_on_screen(self) {
  (_, received) = terminal.full_screen(1s, screen => {
    (failure, _, _) = tasks.race(
      () => @play_until_canceled(screen),
      () => Stdin.read(64),
      () => keep_terminal(screen),
    )
    if failure is some(error) { fail error }
  })

  if received is some(signal) { Signals.exit_with_signal(signal) }
}

// A shell resets the terminal's modes when its job is suspended. Waiting for a resize is what sets
// them again when the job is resumed, and without that a key would only arrive after Enter.
fn keep_terminal(screen: Screen) {
  while screen.wait_for_resize() {}
}

fn Player.play_until_canceled(self, screen: Screen) -> io.Error? {
  @play(() => Target.screen(screen.size().0)) catch error {
    return if error.reason is :canceled { none } else { error }
  }

  none
}

// Prints one drawing after another, for a pipe or a file.
pub fn Player.play_as_text(self) { @play(() => Target.stream()) }

// It asks for the target at each drawing, since a screen can be resized.
fn Player.play(self, target: fn() -> Target) {
  var canvas = Canvas.new(), frame = 0, played = 0s, due = Clock.monotonic()
  while not (@time_limit is some(limit) and played >= limit) {
    @draw_glance(edit canvas, frame, target())
    io.write_stdout(canvas.bytes())
    frame += frames_per_glance
    played += glance_time

    // After a stall it carries on from where it was, and doesn't rush to catch up.
    now = Clock.monotonic()
    due = max(due + glance_time, now)
    if tasks.sleep(due - now) is not :woke { return }
  }
}

fn Player.draw_glance(self, edit canvas: Canvas, first_frame: Size, target: Target) {
  claim never allocates
  claim canvas.ink()
    == view.without_spaces(target.start)
      + view.ink_of_lines(@glance(first_frame), @style, target, firefly.rows)
      + view.without_spaces(target.end)

  canvas.clear()
  canvas.add(target.start)
  canvas.draw(@glance(first_frame), @style, target)
  canvas.add(target.end)
}

fn Player.glance(self, first_frame: Size) -> Eye {
  claim result.ticks == frames_per_glance * frame_ticks
  claim every light: Light {
    result.charge(light) == @charge_in(first_frame, frames_per_glance, light)
  }

  var seen = Eye.new()
  for frame in first_frame..first_frame + frames_per_glance {
    invariant every light: Light {
      seen.charge(light) == @charge_in(first_frame, frame - first_frame, light)
    }

    seen.watch_frame(@animation.picture(frame), @condition)
  }

  seen
}

spec fn Player.charge_in(self, first_frame: Size, frames: Int, light: Light) -> Int {
  if frames <= 0 { return 0 }
  frame = Size.of(first_frame + frames - 1) else return 0
  @charge_in(first_frame, frames - 1, light)
    + frame_charge(@animation.picture(frame), @condition, light)
}

// These are the spec's promises, for the four frames that make a drawing.
pub proof fn only_requested_lights_show(player: Player, first_frame: Size, light: Light) {
  require player.condition is :healthy, first_frame + frames_per_glance <= most_frames
  claim if player.glance(first_frame) returns seen {
    (seen.apparent_level(light) > 0)
      == any later in 0..frames_per_glance { player.level(first_frame + later, light) > 0 }
  }
}

pub proof fn equal_levels_show_alike(
  player: Player,
  first_frame: Size,
  light: Light,
  other: Player,
  other_frame: Size,
  other_light: Light,
) {
  require player.condition is :healthy, other.condition is :healthy
  require max(first_frame, other_frame) + frames_per_glance <= most_frames
  require every later in 0..frames_per_glance {
    player.level(first_frame + later, light) == other.level(other_frame + later, other_light)
  }

  claim if player.glance(first_frame) returns seen {
    if other.glance(other_frame) returns other_seen {
      seen.apparent_level(light) == other_seen.apparent_level(other_light)
    }
  }

  player.healthy_glance(first_frame, light)
  other.healthy_glance(other_frame, other_light)
  prove every seen: Eye {
    every other_seen: Eye {
      if seen.ticks == other_seen.ticks and seen.charge(light) == other_seen.charge(other_light) {
        seen.apparent_level(light) == other_seen.apparent_level(other_light)
      }
    }
  } by {
    // The two lights got the same charge in the same time, and that's all that an eye goes by.
    eye.equal_charges_look_alike(seen, light, other_seen, other_light)
  }
}

pub proof fn broken_diode_never_shows(player: Player, first_frame: Size, broken: Light) {
  require player.condition == :open(broken) or player.condition == :shorted(broken)
  claim if player.glance(first_frame) returns seen { seen.apparent_level(broken) == 0 }

  prove every picture: Picture { frame_charge(picture, player.condition, broken) == 0 } by {
    eye.broken_diode_gets_nothing(picture, broken)
  }
}

spec fn Player.level(self, frame: Size, light: Light) -> Level {
  @animation.picture(frame).level(light)
}

proof fn Player.healthy_glance(self, first_frame: Size, light: Light) {
  require @condition is :healthy, first_frame + frames_per_glance <= most_frames
  claim @charge_in(first_frame, frames_per_glance, light) == range_list(0, frames_per_glance)
    .sum(later => eye.due_charge(@level(first_frame + later, light)))
}
