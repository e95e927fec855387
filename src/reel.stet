// Looks up the doses of an animation's lights, for a batch of frames at a time.
import masks
import ./animations {
  Animation, BuiltIn, Delays, Frames, Wave, longest_stretch, most_frames, sheet_stretch_frames,
}
import ./driver { Brightness, Dose, dimmed, dose, full_brightness }
import ./sheet { Sheet }
import ./slots { Doses, each_place }
import ./wiring { LightNumber, all_lights, light_count, lights_per_pin }

part proofs/reel

// The frames that run side by side. Their 16-bit numbers fill the widest vector.
pub const lanes = 32

// The doses of n lights, by light and then frame.
pub type Batch<n> { doses: [[Dose; lanes]; n] }

// The doses in one frame of the batch's first nine lights, or of its second nine.
pub inline fn Batch.nine<n>(self, which: Int, lane: Int) -> Doses {
  claim every place in 0..lights_per_pin {
    result[place] == @doses[which * lights_per_pin + place][lane]
  }

  var doses: Doses = [0; lights_per_pin]
  each_place(place => { doses[place] = @doses[which * lights_per_pin + place][lane] })
  doses
}

pub inline fn Batch.is_dark<n>(self) -> Bool {
  claim if result {
    every light in 0..n {
      every lane in 0..lanes { @doses[light][lane] == 0 }
    }
  }

  var any = [u16(0); lanes]
  for light in 0..n {
    invariant every done in 0..light {
      every lane in 0..lanes { any[lane] != 0 or @doses[done][lane] == 0 }
    }

    for lane in 0..lanes { any[lane] |= @doses[light][lane] }
  }

  masks.bitmask_x32(lane => any[lane] != 0) == 0
}

// The built-in animations' tape has a track for each wave, with its dose at every age that a round
// or the next can reach.
const lead_in = longest_stretch
const track_size = lead_in + 2 * longest_stretch + lanes
const wave_count = Wave.all.size

const tape_size = wave_count * track_size
pub const full_tape = record_tape(full_brightness)

pub type Tape { brightness: Brightness, pub readonly doses: [Dose; tape_size] }
  claim every wave: Wave {
    every age in -lead_in..track_size - lead_in { has_dose(@doses, @brightness, wave, age) }
  }

// Only a dimmed tape has to be recorded while the program runs.
fn wave_tape(brightness: Brightness) -> Tape {
  claim result.brightness == brightness

  if brightness == full_brightness { full_tape } else { record_tape(brightness) }
}

fn record_tape(brightness: Brightness) -> Tape {
  claim result.brightness == brightness

  var doses: [Dose; tape_size] = [0; tape_size]
  for track, wave in Wave.all {
    for age in -lead_in..track_size - lead_in {
      invariant every done: Wave {
        every each in -lead_in..track_size - lead_in {
          Int(done) > track
            or (done == wave and each >= age)
            or has_dose(doses, brightness, done, each)
        }
      }

      doses[Int(origin(wave)) + age] = dose(dimmed(wave.level(age), brightness))
    }
  }

  Tape { brightness, doses }
}

// Where a track is on the tape at age 0.
pub type Origin = u16 where lead_in <= it <= (wave_count - 1) * track_size + lead_in

pub fn origin(wave: Wave) -> Origin { u16(Int(wave) * track_size + lead_in) }

// A tape, and where on it each light finds its doses during one stretch.
pub data Playback {
  tape: [Dose; tape_size],
  frames: Frames,
  lingering_frames: Frames,
  origins: [Origin; light_count],
  delays: Delays,
  earlier_delays: Delays,  // from the stretch before
}

fn Playback.of_built_in(built_in: BuiltIn, brightness: Brightness, round: Size) -> Playback {
  claim result.is_of_built_in(built_in, brightness, round)

  var origins: [Origin; light_count] = [lead_in; light_count]
  for number in 0..light_count { origins[number] = origin(built_in.wave(number)) }
  Playback {
    tape: wave_tape(brightness).doses,
    frames: built_in.round_frames(),
    lingering_frames: built_in.lingering_frames(round),
    origins,
    delays: built_in.delays(round),
    earlier_delays: built_in.delays(max(round - 1, 0)),
  }
}

// A sheet has no waves, so each stretch gets a tape of its own, with a track for each light.
fn Playback.of_sheet(sheet: Sheet, brightness: Brightness, stretch: Size) -> Playback {
  claim result.is_of_sheet(sheet, brightness, stretch)

  dose_of_level = dimmed_doses(brightness)
  var tape: [Dose; tape_size] = [0; tape_size]
  var origins: [Origin; light_count] = [lead_in; light_count]
  for number, light in all_lights {
    origins[number] = sheet_origin(number)
    start = Int(origins[number])
    for age in 0..sheet_stretch_frames {
      tape[start + age] = dose_of_level[sheet.level(light, stretch * sheet_stretch_frames + age)]
    }
  }

  Playback {
    tape,
    frames: sheet_stretch_frames,
    lingering_frames: 0,
    origins,
    delays: no_delays,
    earlier_delays: no_delays,
  }
}

// A sheet's tape has the size and lead-in of the waves', so that one `Playback.batch` reads both.
// That takes a delay off each origin, so none can be in the lead-in, though a sheet has no delays.
// Its ninety short tracks fit, since they take less room than the six long ones of the waves.
fn sheet_origin(number: LightNumber) -> Origin {
  // So even the last light's track starts at an Origin, which has room after it.
  claim never panics

  u16(lead_in + number * sheet_stretch_frames)
}

// By the level before it's dimmed. Looking a dose up is quicker than dimming each light's level.
fn dimmed_doses(brightness: Brightness) -> [Dose; level_count] {
  claim every level: driver.Level { result[level] == dose(dimmed(level, brightness)) }

  var doses: [Dose; level_count] = [0; level_count]
  for level in 0..level_count { doses[level] = dose(dimmed(u8(level), brightness)) }
  doses
}

const level_count = driver.full_level + 1
const no_delays: Delays = [0; light_count]

// An animation, one stretch at a time.
pub type Reel {
  pub readonly animation: read Animation,
  pub readonly stretch: Size,
  pub readonly playback: Playback,
}
  claim match @animation.source {
    :built_in(built_in) => @playback.is_of_built_in(built_in, @animation.brightness, @stretch)
    :sheet(sheet) => @playback.is_of_sheet(sheet, @animation.brightness, @stretch)
  }

pub fn Reel.new(animation: Animation, stretch: Size) -> Reel {
  claim result.animation == animation and result.stretch == stretch

  playback = match animation.source {
    :built_in(built_in) => Playback.of_built_in(built_in, animation.brightness, stretch)
    :sheet(sheet) => Playback.of_sheet(sheet, animation.brightness, stretch)
  }

  Reel { animation, stretch, playback }
}

pub fn Reel.next_stretch(edit self) {
  claim @animation == old @animation and @stretch == old @stretch + 1

  @stretch += 1
  match @animation.source {
    :built_in(built_in) => {
      @playback.lingering_frames = built_in.lingering_frames(@stretch)
      @playback.earlier_delays = @playback.delays
      @playback.delays = built_in.delays(@stretch)
    }
    :sheet(sheet) => @playback = Playback.of_sheet(sheet, @animation.brightness, @stretch)
  }
}

// The doses of all the lights, by their numbers, this many frames into the stretch.
pub spec fn Playback.frame(self, age: Int) -> [Dose] {
  opaque

  require 0 <= age < longest_stretch
  claim result.size == light_count
  claim every number in 0..light_count {
    result[number] == @dose(number, age - age % lanes, age % lanes)
  }

  range_list(0, light_count).map(number => @dose(number, age - age % lanes, age % lanes))
}

pub proof fn Reel.has_doses_of_pictures(self, age: Int) {
  frame = @stretch * @animation.stretch_frames() + age

  require 0 <= age < @animation.stretch_frames(), frame <= most_frames

  claim slots.are_doses_of(@playback.frame(age), @animation.picture(frame))

  prove frame / @animation.stretch_frames() == @stretch
    and frame % @animation.stretch_frames() == age

  if @animation.source is :built_in(built_in) {
    prove every number in 0..light_count {
      @playback.frame(age)[number]
        == dose(dimmed(built_in.level(@stretch, age, number), @animation.brightness))
    } by {
      @playback.tape_has_level(
        built_in,
        @animation.brightness,
        @stretch,
        number,
        age - age % lanes,
        age % lanes,
      )
    }
  }
}

// The batch that starts this many frames into the stretch. Its last lanes may be past the stretch's
// end.
pub inline fn Playback.batch<n>(self, lights: [LightNumber; n], start: Frames) -> Batch<n> {
  claim every light in 0..n {
    every lane in 0..lanes {
      result.doses[light][lane] == @dose(lights[light], start, lane)
    }
  }

  var doses: [[Dose; lanes]; n] = [[0; lanes]; n]
  for light in 0..n {
    invariant every done in 0..light {
      every lane in 0..lanes { doses[done][lane] == @current(lights[done], start + lane) }
    }

    number = lights[light]
    at = Int(@origins[number]) - Int(@delays[number]) + Int(start)
    for lane in 0..lanes { doses[light][lane] = @tape[at + lane] }
  }

  if start < @lingering_frames {
    for light in 0..n {
      invariant every each in 0..n {
        every lane in 0..lanes {
          doses[each][lane] == max(
            @current(lights[each], start + lane),
            if each < light { @earlier(lights[each], start + lane) } else { 0 },
          )
        }
      }

      number = lights[light]
      at = Int(@origins[number]) - Int(@earlier_delays[number]) + Int(@frames) + Int(start)
      for lane in 0..lanes {
        doses[light][lane] = max(doses[light][lane], @tape[at + lane])
      }
    }
  }

  Batch { doses }
}
