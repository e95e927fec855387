// A jeweller's own animation, in which each light goes from one cue to the next.
import ./driver { Level, Picture }
import ./wiring { Light, Pins, all_lights, has_pin, light_count, only, pin_count }

pub const longest_sheet = 360_000

// How many frames there are in a round.
pub type Length = Int where 1 <= it <= longest_sheet

// A frame within a round, or the round's end.
pub type Age = u32 where it <= longest_sheet

// A cue that fades is approached in a straight line, from the light's cue before it.
pub data Cue { frame: Age, level: Level, fades: Bool }

// One setting on one line, which gives the same cue to some lights. A sheet can have a third of a
// million of these, so each keeps its lights as bits.
pub type Entry { cathodes: [Pins; pin_count], pub readonly cue: Cue }

pub fn Entry.new(lights: [Light], cue: Cue) -> Entry {
  var cathodes: [Pins; pin_count] = [0; pin_count]
  for light in lights { cathodes[light.anode] |= only(light.cathode) }
  Entry { cathodes, cue }
}

pub fn Entry.sets(self, light: Light) -> Bool { has_pin(@cathodes[light.anode], light.cathode) }

// The tracks are by the lights' numbers.
pub type Sheet { pub readonly length: Length, tracks: List<Track> }
  claim @tracks.size == light_count

// The entries are in the file's order.
pub fn Sheet.new(length: Length, take entries: List<Entry>) -> Sheet {
  entries.sort_by_int(entry => entry.cue.frame)  // It's stable, so the later of two stays later.
  Sheet { length, tracks: all_lights.map(light => Track.new(entries, light)) }
}

// Counted from the start of the first round.
pub type FrameNumber = Int where it >= 0

pub fn Sheet.level(self, light: Light, frame: FrameNumber) -> Level {
  @tracks[light.number()].level(u32(frame % @length))
}

pub fn Sheet.picture(self, frame: FrameNumber) -> Picture {
  claim never allocates
  claim never panics
  claim every light: Light { result.level(light) == @level(light, frame) }

  var picture = Picture.dark()
  for done, next in all_lights {
    invariant every light: Light {
      light.number() >= done or picture.level(light) == @level(light, frame)
    }

    proof wiring.all_lights_are_listed()
    picture.set(next, @level(next, frame))
  }

  picture
}

// One light's cues, in order of time, with the first at frame 0 and no two at one frame.
type Track { cues: List<Cue> }
  claim is_track(@cues)

spec fn is_track(cues: [Cue]) -> Bool {
  cues.size > 0 and cues[0].frame == 0 and every later in 0..cues.size {
    every earlier in 0..later { cues[earlier].frame < cues[later].frame }
  }
}

const dark_start = Cue { frame: 0, level: 0, fades: false }

// Of the entries at one frame, the last wins.
fn Track.new(entries: [Entry], light: Light) -> Track {
  proved require entries.sorted((a, b) => a.cue.frame < b.cue.frame)

  var cues: List<Cue> = [dark_start]
  for done, entry in entries {
    invariant is_track(cues)
    invariant every later in done..entries.size {
      cues[cues.size - 1].frame <= entries[later].cue.frame
    }

    if not entry.sets(light) { continue }
    last = cues.size - 1
    if cues[last].frame == entry.cue.frame { cues[last] = entry.cue } else { cues.push(entry.cue) }
  }

  Track { cues }
}

fn Track.level(self, age: Age) -> Level {
  passed = @cues.partition_point(cue => cue.frame <= age)
  latest = @cues[passed - 1]
  if @cues.get(passed) is some(next) and next.fades {
    faded(latest, next, age)
  } else {
    latest.level
  }
}

fn faded(start: Cue, end: Cue, age: Age) -> Level {
  weighted = u32(start.level) * (end.frame - age) + u32(end.level) * (age - start.frame)
  u8(weighted / (end.frame - start.frame))
}
