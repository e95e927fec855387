import cli
import io
import system
import terminal
import ./animations { Animation, BuiltIn, Source }
import ./audit
import ./circuit { Condition }
import ./diagnosis { Diagnosis }
import ./dialogue
import ./driver { Brightness, Picture, full_brightness }
import ./eye { Eye }
import ./player { Player }
import ./settings { Setting, setting_advice }
import ./sheet { FrameNumber, Sheet }
import ./sheet_text
import ./timing
import ./view { Style }

// Simulates a firefly brooch with ninety lights on ten pins, A to J. The light CF glows when C is
// high and F is low.
type Command =
  | play(Play)          // watch an animation: swarm, flight, ripple or fill
  | show(Show)          // show a still picture, such as: CF 'A*=128' '*J=40' wings=80
  | scan(Scan)          // scan an animation at full speed, and check every light in every frame
  | diagnose(Diagnose)  // trace a broken diode from the glows that you describe

data Play {
  animation: BuiltIn?,
  cues: cli.File?,  // play this cue sheet, in place of a built-in animation
  time: Duration?,  // stop after this long, as in 10s
  brightness: Brightness = full_brightness,  // run each light at this percentage of its level
  fault: Condition = :healthy,  // break a diode, as in open:CF or short:CF
} where cues is none or animation is none, "--cues can't be used with an animation's name"

data Show {
  settings: List<Text>,
  cues: cli.File?,                           // show a frame of this cue sheet, in place of settings
  at: FrameNumber?,                          // the sheet's frame to show, which is 0 by default
  brightness: Brightness = full_brightness,  // run each light at this percentage of its level
  fault: Condition = :healthy,               // break a diode, as in open:CF or short:CF
  timing: Bool,                              // list the states of the pins in one frame
}
  where at is none or cues is not none, "--at needs --cues",
    cues is none or settings.is_empty(), "--cues can't be used with settings",
    cues is not none or not settings.is_empty(), "show needs some settings, or --cues"

data Scan {
  animation: BuiltIn?,
  cues: cli.File?,  // scan this cue sheet, in place of a built-in animation
  frames: Size = 100_000,  // how many frames to scan
  brightness: Brightness = full_brightness,  // run each light at this percentage of its level
  fault: Condition = :healthy,  // break a diode, as in open:CF or short:CF
} where cues is none or animation is none, "--cues can't be used with an animation's name"

data Diagnose {
  fault: Condition?,  // open:CF, short:CF or healthy, in place of a secret one chosen at random
}

Command is cli.Cli

Play is cli.Cli {
  animation as "ANIMATION",
  cues as "--cues FILE",
  time as "--for TIME",
  brightness as "--brightness PERCENT",
  fault as "--fault FAULT"
}

Show is cli.Cli {
  settings as "SETTINGS",
  cues as "--cues FILE",
  at as "--at FRAME",
  brightness as "--brightness PERCENT",
  fault as "--fault FAULT"
}

Scan is cli.Cli {
  animation as "ANIMATION",
  cues as "--cues FILE",
  brightness as "--brightness PERCENT",
  fault as "--fault FAULT"
}

Diagnose is cli.Cli { fault as "--fault FAULT" }

// A mistake in what the jeweller asked for, which is found before anything is drawn.
type Refusal { reason: LogLine }

const refusal_code = 2
const closed_pipe_code = 141  // as for any other output that goes to `| head`

fn main() -> u8 {
  command = cli.read<Command>("brooch", reject_repeats: true) catch e { return cli.report(e) }
  run_or_refuse(command) catch io.Error { reason: :closed, .. } { closed_pipe_code }
}

fn run_or_refuse(command: Command) -> u8 {
  run(command) catch Refusal { reason } { io.report(refusal_code, "brooch: {reason}") }
}

fn run(command: Command) -> u8 {
  match command {
    :play(options) => play(options)
    :show(options) => show(options)
    :scan(options) => scan(options)
    :diagnose(options) => if not diagnose(options) { return 1 }
  }

  0
}

fn output_style() -> Style {
  match terminal.palette(:output) {
    :ansi256 | :true_color => :colored
    :plain | :no_color | :ansi16 => :plain
  }
}

fn play(options: Play) {
  playing = Player {
    animation: chosen_animation(options.animation, options.cues, options.brightness),
    condition: options.fault,
    style: output_style(),
    time_limit: options.time,
  }

  if Terminal.is_terminal(:input) and Terminal.is_terminal(:output) {
    playing.play_on_screen()
  } else {
    playing.play_as_text()
  }
}

fn show(options: Show) {
  picture = chosen_picture(options)
  Console.print(view.drawing(Eye.after_frame(picture, options.fault), output_style()))
  if options.timing { Console.print("\n{timing.report(picture)}") }
}

fn scan(options: Scan) {
  animation = chosen_animation(options.animation, options.cues, options.brightness)
  start = Clock.monotonic()
  tally = audit.scan(animation, options.frames, options.fault)
  elapsed = Clock.monotonic() - start
  Console.print("Frames scanned: {options.frames.with_commas()}, in {elapsed.ms()} ms")
  Console.print(tally.report())
}

// Returns whether it reached a verdict.
fn diagnose(options: Diagnose) -> Bool {
  if options.fault is some(chosen) { return dialogue.run(chosen, output_style()) }
  possible = Diagnosis.new().suspects
  secret = possible[Random.below(possible.size)]
  Console.print("This brooch may have one broken diode.")
  has_verdict = dialogue.run(secret, output_style())
  Console.print("The simulation's secret was {secret}.")
  has_verdict
}

fn chosen_animation(name: BuiltIn?, cues: cli.File?, brightness: Brightness) -> Animation {
  source: Source = if cues is some(file) {
    :sheet(read_sheet(file))
  } else {
    :built_in(name else :swarm)
  }

  Animation { source, brightness }
}

fn chosen_picture(options: Show) -> Picture {
  if options.cues is some(file) {
    sheet = read_sheet(file)
    frame = (options.at else 0) % sheet.length  // --at itself can be too large for a Size.
    Animation { source: :sheet(sheet), brightness: options.brightness }.picture(frame)
  } else {
    settings.picture(options.settings.map(word => read_setting(word))).dimmed(options.brightness)
  }
}

const most_sheet_bytes = 1_000_000

fn read_sheet(file: cli.File) -> Sheet {
  text = io.read_text(file.path(), max_bytes: most_sheet_bytes) catch e {
    fail Refusal {
      reason: if e.reason is :too_large {
        "{file.text()}: it's over {system.unquoted_line(most_sheet_bytes.with_commas())} bytes"
      } else {
        "{e}"
      },
    }
  }

  sheet_text.parse(text) catch e { fail Refusal { reason: "{file.text()}: {e}" } }
}

fn read_setting(word: Str) -> Setting {
  Setting.read(word) else fail Refusal { reason: "the setting {word} {setting_advice}" }
}
