// A jeweller's own animation, in which each light goes from one cue to the next.
import ./driver { Level, Picture }
import ./wiring { Light, Pins, all_lights, has_pin, light_count, only, pin_count }

pub const longest_sheet = 360_000

// How many frames there are in a round.
pub type Length = Int where 1 <= it <= longest_sheet

// A frame within a round, or the round's end.
pub type Age = u32 where it <= longest_sheet

// A cue that fades is approached in a straight line, from the light's cue before it.
pub data Cue { frame: Age, level: Level, fades: Bool }

// One setting on one line, which gives the same cue to some lights. A sheet can have a third of a
// million of these, so each keeps its lights as bits.
pub type Entry { cathodes: [Pins; pin_count], pub readonly cue: Cue }

pub fn Entry.new(lights: [Light], cue: Cue) -> Entry {
  claim result.cue == cue and every light: Light { result.sets(light) == lights.has(light) }

  var cathodes: [Pins; pin_count] = [0; pin_count]
  for light in lights { cathodes[light.anode] |= only(light.cathode) }
  Entry { cathodes, cue }
}

pub fn Entry.sets(self, light: Light) -> Bool { has_pin(@cathodes[light.anode], light.cathode) }

// The tracks are by the lights' numbers.
pub type Sheet { pub readonly length: Length, tracks: List<Track> }
  claim @tracks.size == light_count

// The entries are in the file's order.
pub fn Sheet.new(length: Length, take entries: List<Entry>) -> Sheet {
  claim result.length == length
  claim every light: Light {
    every cue: Cue {
      result.has_cue(light, cue) == is_given(old entries, light, cue)
    }
  }

  entries.sort_by_int(entry => entry.cue.frame)  // It's stable, so the later of two stays later.
  prove every light: Light {
    every cue: Cue {
      is_given(entries, light, cue) == is_given(old entries, light, cue)
    }
  }

  proof wiring.all_lights_are_listed()
  Sheet { length, tracks: all_lights.map(light => Track.new(entries, light)) }
}

spec fn Sheet.has_cue(self, light: Light, cue: Cue) -> Bool {
  @tracks[light.number()].cues.has(cue)
}

// A light's cue at a frame is the last that the entries give it there. With none at frame 0, it
// starts dark.
spec fn is_given(entries: [Entry], light: Light, cue: Cue) -> Bool {
  match entries.last_where(entry => entry.sets(light) and entry.cue.frame == cue.frame) {
    some(entry) => cue == entry.cue
    none => cue.frame == 0 and cue.level == 0 and not cue.fades
  }
}

// Counted from the start of the first round.
pub type FrameNumber = Int where it >= 0

pub fn Sheet.level(self, light: Light, frame: FrameNumber) -> Level {
  @tracks[light.number()].level(u32(frame % @length))
}

pub fn Sheet.picture(self, frame: FrameNumber) -> Picture {
  claim never allocates
  claim never panics
  claim every light: Light { result.level(light) == @level(light, frame) }

  var picture = Picture.dark()
  for done, next in all_lights {
    invariant every light: Light {
      light.number() >= done or picture.level(light) == @level(light, frame)
    }

    proof wiring.all_lights_are_listed()
    picture.set(next, @level(next, frame))
  }

  picture
}

// These are the promises about a sheet's levels, in every round.
pub proof fn level_is_exact_on_a_cue(sheet: Sheet, light: Light, cue: Cue, frame: FrameNumber) {
  require sheet.has_cue(light, cue), frame % sheet.length == cue.frame
  claim sheet.level(light, frame) == cue.level
}

pub proof fn level_between_cues(
  sheet: Sheet,
  light: Light,
  start: Cue,
  end: Cue,
  frame: FrameNumber,
) {
  age = frame % sheet.length

  require sheet.are_neighbors(light, start, end), start.frame <= age < end.frame

  claim sheet.level(light, frame)
    == if end.fades {
      (start.level * (end.frame - age) + end.level * (age - start.frame))
        / (end.frame - start.frame)
    } else {
      start.level
    }
}

pub proof fn last_level_is_held(sheet: Sheet, light: Light, last: Cue, frame: FrameNumber) {
  require sheet.has_cue(light, last), last.frame <= frame % sheet.length
  require every cue: Cue { not sheet.has_cue(light, cue) or cue.frame <= last.frame }
  claim sheet.level(light, frame) == last.level
}

pub proof fn fade_never_turns_back_or_overshoots(
  sheet: Sheet,
  light: Light,
  start: Cue,
  end: Cue,
  sooner: FrameNumber,
  later: FrameNumber,
) {
  (first, second) = (sheet.level(light, sooner), sheet.level(light, later))

  require sheet.are_neighbors(light, start, end)
  require start.frame <= sooner % sheet.length <= later % sheet.length <= end.frame

  claim start.level <= first <= second <= end.level or start.level >= first >= second >= end.level
}

// Whether these are two of the light's cues, in order and with no other between them.
spec fn Sheet.are_neighbors(self, light: Light, start: Cue, end: Cue) -> Bool {
  @has_cue(light, start) and @has_cue(light, end) and start.frame < end.frame and every cue: Cue {
    not (@has_cue(light, cue) and start.frame < cue.frame < end.frame)
  }
}

// One light's cues, in order of time, with the first at frame 0 and no two at one frame.
type Track { cues: List<Cue> }
  claim is_track(@cues)

spec fn is_track(cues: [Cue]) -> Bool {
  cues.size > 0 and cues[0].frame == 0 and every later in 0..cues.size {
    every earlier in 0..later { cues[earlier].frame < cues[later].frame }
  }
}

const dark_start = Cue { frame: 0, level: 0, fades: false }

// Of the entries at one frame, the last wins.
fn Track.new(entries: [Entry], light: Light) -> Track {
  proved require entries.sorted((a, b) => a.cue.frame < b.cue.frame)
  claim every cue: Cue { result.cues.has(cue) == is_given(entries, light, cue) }

  var cues: List<Cue> = [dark_start]
  for done, entry in entries {
    invariant is_track(cues)
    invariant every cue: Cue { cues.has(cue) == is_given(entries[..done], light, cue) }
    invariant every later in done..entries.size {
      cues[cues.size - 1].frame <= entries[later].cue.frame
    }

    if not entry.sets(light) { continue }
    last = cues.size - 1
    if cues[last].frame == entry.cue.frame { cues[last] = entry.cue } else { cues.push(entry.cue) }
  }

  Track { cues }
}

fn Track.level(self, age: Age) -> Level {
  passed = @cues.partition_point(cue => cue.frame <= age)
  latest = @cues[passed - 1]
  if @cues.get(passed) is some(next) and next.fades {
    faded(latest, next, age)
  } else {
    latest.level
  }
}

fn faded(start: Cue, end: Cue, age: Age) -> Level {
  weighted = u32(start.level) * (end.frame - age) + u32(end.level) * (age - start.frame)
  u8(weighted / (end.frame - start.frame))
}
