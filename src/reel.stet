// Looks up the doses of an animation's lights, for a batch of frames at a time.
import arrays
import ./animations { Animation, Delays, Frames, Wave, longest_round }
import ./driver { Dose, dose }
import ./slots { Doses, Lights, each_place }
import ./wiring { light_count, lights_per_pin }

// The frames that run side by side. Their 16-bit numbers fill the widest vector.
pub const lanes = 32

// A slot's doses, by light and then frame.
pub type Batch = [[Dose; lanes]; lights_per_pin]

pub inline fn doses_in(batch: Batch, lane: Int) -> Doses {
  var doses: Doses = [0; lights_per_pin]
  each_place(place => { doses[place] = batch[place][lane] })
  doses
}

// The tape has a track for each wave, with its dose at every age that a round or the next can
// reach.
const lead_in = longest_round
const track_size = lead_in + 2 * longest_round + lanes
const wave_count = Wave.all.size

const tape: [Dose; wave_count * track_size] =
  arrays.filled_by(at => dose(Wave.all[at / track_size].level(at % track_size - lead_in)))

// Where a light's wave is on the tape when its age is 0.
type Origin = u16 where lead_in <= it <= (wave_count - 1) * track_size + lead_in

// One round of an animation.
pub type Reel {
  animation: Animation,
  round: Size,
  frames: Frames,
  lingering_frames: Frames,
  origins: [Origin; light_count],
  delays: Delays,
  earlier_delays: Delays,  // from the round before
}

pub fn Reel.new(animation: Animation, round: Size) -> Reel {
  Reel {
    animation,
    round,
    frames: animation.round_frames(),
    lingering_frames: animation.lingering_frames(round),
    origins: arrays.filled_by(number => u16(Int(animation.wave(number)) * track_size + lead_in)),
    delays: animation.delays(round),
    earlier_delays: animation.delays(max(round - 1, 0)),
  }
}

pub fn Reel.next_round(edit self) {
  @round += 1
  @lingering_frames = @animation.lingering_frames(@round)
  @earlier_delays = @delays
  @delays = @animation.delays(@round)
}

// The batch that starts this many frames into the round. Its last lanes may be past the round's
// end.
pub inline fn Reel.batch(self, lights: Lights, start: Frames) -> Batch {
  var batch: Batch = [[0; lanes]; lights_per_pin]
  for place in 0..lights_per_pin {
    number = lights[place]
    at = Int(@origins[number]) - Int(@delays[number]) + Int(start)
    for lane in 0..lanes { batch[place][lane] = tape[at + lane] }
  }

  if start < @lingering_frames {
    for place in 0..lights_per_pin {
      number = lights[place]
      at = Int(@origins[number]) - Int(@earlier_delays[number]) + Int(@frames) + Int(start)
      for lane in 0..lanes {
        batch[place][lane] = max(batch[place][lane], tape[at + lane])
      }
    }
  }

  batch
}
