import cli
import terminal
import ./animations { Animation }
import ./audit
import ./circuit { Condition }
import ./eye { Eye }
import ./still
import ./view { Style }

// Simulates a firefly brooch with ninety lights on ten pins, A to J. The light CF glows when C is
// high and F is low.
type Command =
  | show(settings: Settings, Show)  // show a still picture, such as: CF 'A*=128' '*J=40'
  | scan(Scan)  // scan an animation at full speed, and check every light in every frame

type Settings = List<still.Setting> where it.size > 0

data Show {
  fault: Condition = :healthy,  // break a diode, as in open:CF or short:CF
  timing: Bool,                 // list the states of the pins in one frame
}

data Scan {
  animation: Animation = :swarm,
  frames: Size = 100_000,       // how many frames to scan
  fault: Condition = :healthy,  // break a diode, as in open:CF or short:CF
}

Command is cli.Cli
Show is cli.Cli { fault as "--fault FAULT" }
Scan is cli.Cli { animation as "ANIMATION", fault as "--fault FAULT" }

fn main() -> u8 {
  command = cli.read<Command>("brooch") catch e { return cli.report(e) }
  match command {
    :show(settings, options) => show(settings, options)
    :scan(options) => scan(options)
  }

  0
}

fn output_style() -> Style {
  match terminal.palette(:output) {
    :ansi256 | :true_color => :colored
    :plain | :no_color | :ansi16 => :plain
  }
}

fn show(settings: Settings, options: Show) {
  picture = still.picture(settings)
  Console.print(view.drawing(Eye.after_frame(picture, options.fault), output_style()))
  if options.timing { Console.print("\n{still.timing(picture)}") }
}

fn scan(options: Scan) {
  start = Clock.monotonic()
  tally = audit.scan(options.animation, options.frames, options.fault)
  elapsed = Clock.monotonic() - start
  Console.print("Frames scanned: {options.frames.with_commas()}, in {elapsed.ms()} ms")
  Console.print(tally.report())
}
