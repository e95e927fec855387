import cli
import terminal
import ./circuit { Condition }
import ./eye { Eye }
import ./still
import ./view { Style }

// Simulates a firefly brooch with ninety lights on ten pins, A to J. The light CF glows when C is
// high and F is low.
type Command =
  | show(settings: Settings, Show)  // show a still picture, such as: CF 'A*=128' '*J=40'

type Settings = List<still.Setting> where it.size > 0

data Show {
  fault: Condition = :healthy,  // break a diode, as in open:CF or short:CF
  timing: Bool,                 // list the states of the pins in one frame
}

Command is cli.Cli
Show is cli.Cli { fault as "--fault FAULT" }

fn main() -> u8 {
  command = cli.read<Command>("brooch") catch e { return cli.report(e) }
  match command {
    :show(settings, options) => show(settings, options)
  }

  0
}

fn output_style() -> Style {
  match terminal.palette(:output) {
    :ansi256 | :true_color => :colored
    :plain | :no_color | :ansi16 => :plain
  }
}

fn show(settings: Settings, options: Show) {
  picture = still.picture(settings)
  Console.print(view.drawing(Eye.after_frame(picture, options.fault), output_style()))
  if options.timing { Console.print("\n{still.timing(picture)}") }
}
