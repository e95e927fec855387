// Looks up the doses of an animation's lights, for a batch of frames at a time.
import masks
import ./animations { Animation, Delays, Frames, Wave, longest_round }
import ./driver { Dose, dose }
import ./slots { Doses, each_place }
import ./wiring { LightNumber, light_count, lights_per_pin }

// The frames that run side by side. Their 16-bit numbers fill the widest vector.
pub const lanes = 32

// The doses of n lights, by light and then frame.
pub type Batch<n> { doses: [[Dose; lanes]; n] }

// The doses in one frame of the batch's first nine lights, or of its second nine.
pub inline fn Batch.nine<n>(self, which: Int, lane: Int) -> Doses {
  var doses: Doses = [0; lights_per_pin]
  each_place(place => { doses[place] = @doses[which * lights_per_pin + place][lane] })
  doses
}

pub inline fn Batch.is_dark<n>(self) -> Bool {
  var any = [u16(0); lanes]
  for light in 0..n {
    for lane in 0..lanes { any[lane] |= @doses[light][lane] }
  }

  masks.bitmask_x32(lane => any[lane] != 0) == 0
}

// The tape has a track for each wave, with its dose at every age that a round or the next can
// reach.
const lead_in = longest_round
const track_size = lead_in + 2 * longest_round + lanes
const wave_count = Wave.all.size

const tape_size = wave_count * track_size
const tape = record_tape()

fn record_tape() -> [Dose; tape_size] {
  var doses: [Dose; tape_size] = [0; tape_size]
  for wave in Wave.all {
    for age in -lead_in..track_size - lead_in {
      doses[Int(origin(wave)) + age] = dose(wave.level(age))
    }
  }

  doses
}

// Where a wave is on the tape at age 0.
type Origin = u16 where lead_in <= it <= (wave_count - 1) * track_size + lead_in

fn origin(wave: Wave) -> Origin { u16(Int(wave) * track_size + lead_in) }

// One round of an animation.
pub type Reel {
  animation: Animation,
  round: Size,
  frames: Frames,
  lingering_frames: Frames,
  origins: [Origin; light_count],
  delays: Delays,
  earlier_delays: Delays,  // from the round before
}

pub fn Reel.new(animation: Animation, round: Size) -> Reel {
  var origins: [Origin; light_count] = [lead_in; light_count]
  for number in 0..light_count { origins[number] = origin(animation.wave(number)) }
  Reel {
    animation,
    round,
    frames: animation.round_frames(),
    lingering_frames: animation.lingering_frames(round),
    origins,
    delays: animation.delays(round),
    earlier_delays: animation.delays(max(round - 1, 0)),
  }
}

pub fn Reel.next_round(edit self) {
  @round += 1
  @lingering_frames = @animation.lingering_frames(@round)
  @earlier_delays = @delays
  @delays = @animation.delays(@round)
}

// The batch that starts this many frames into the round. Its last lanes may be past the round's
// end.
pub inline fn Reel.batch<n>(self, lights: [LightNumber; n], start: Frames) -> Batch<n> {
  var doses: [[Dose; lanes]; n] = [[0; lanes]; n]
  for light in 0..n {
    number = lights[light]
    at = Int(@origins[number]) - Int(@delays[number]) + Int(start)
    for lane in 0..lanes { doses[light][lane] = tape[at + lane] }
  }

  if start < @lingering_frames {
    for light in 0..n {
      number = lights[light]
      at = Int(@origins[number]) - Int(@earlier_delays[number]) + Int(@frames) + Int(start)
      for lane in 0..lanes {
        doses[light][lane] = max(doses[light][lane], tape[at + lane])
      }
    }
  }

  Batch { doses }
}
