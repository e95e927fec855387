// Lights and pictures that several modules' tests use.
import ./driver { Level, Picture }
import ./wiring { Light, all_lights }

pub const ab = Light { anode: 0, cathode: 1 }
pub const ac = Light { anode: 0, cathode: 2 }
pub const bc = Light { anode: 1, cathode: 2 }
pub const cb = Light { anode: 2, cathode: 1 }
pub const ji = Light { anode: 9, cathode: 8 }

// The levels go to AB, AC and so on, and any lights after them are dark.
pub fn picture_of(levels: [Level]) -> Picture {
  var picture = Picture.dark()
  for index, level in levels { picture.set(all_lights[index], level) }
  picture
}
