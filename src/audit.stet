// Scans an animation as fast as it can, and compares what each light got with what it was due.
import parallel
import ./animations { Animation, Frames }
import ./circuit { Condition }
import ./eye { Eye, due_charge }
import ./outcomes
import ./reel { Batch, Cues, Reel, lanes }
import ./slots { Counts, Lights, Order }
import ./wiring { LightNumber, all_lights, lights_per_pin }

// Each light counts once for each frame.
pub data Tally {
  exact: Int = 0,    // requested, and got just its due
  uneven: Int = 0,   // requested, and was too bright or too dim
  missing: Int = 0,  // requested, and stayed dark
  ghosts: Int = 0,   // glowed without being requested
}

// A scan is cut into pieces of this many rounds. One that fits in a single piece starts no thread.
const rounds_per_piece = 64

// The cores take runs of pieces, and this many keeps them evenly busy.
const most_parts = 64

// Only starting the threads, and the list of their tallies, allocate. A frame doesn't.
pub fn scan(animation: Animation, frames: Size, condition: Condition) -> Tally {
  tested claim same as plain_scan

  rounds = rounds_per_part(animation, frames)
  parts = frames.ceil_div(rounds * Int(animation.round_frames()))
  var tally = Tally {}
  for counted in parallel.filled_by(
    parts,
    part => scan_part(animation, frames, condition, rounds, part),
  ) {
    tally.add(counted)
  }

  tally
}

fn rounds_per_part(animation: Animation, frames: Size) -> Size {
  claim result > 0 and frames.ceil_div(result * animation.round_frames()) <= most_parts

  pieces = frames.ceil_div(rounds_per_piece * Int(animation.round_frames()))
  rounds_per_piece * max(pieces.ceil_div(most_parts), 1)
}

// All that a core does for one part of a scan, each of which has this many rounds but for the last.
fn scan_part(
  animation: Animation,
  frames: Size,
  condition: Condition,
  rounds: Size,
  part: Size,
) -> Tally {
  claim never allocates

  part_frames = rounds * Int(animation.round_frames())
  scan_from(animation, part * rounds, min(frames - part * part_frames, part_frames), condition)
}

fn scan_from(animation: Animation, first_round: Size, frames: Size, condition: Condition) -> Tally {
  claim never allocates

  var tally = Tally {}, reel = Reel.new(animation, first_round)
  order = slots.order_for(condition)
  round_frames = Int(animation.round_frames())
  for round in 0..frames.ceil_div(round_frames) {
    wanted = u16(min(frames - round * round_frames, round_frames))
    tally.add(scan_round(reel.cues, wanted, condition, order))
    reel.next_round()
  }

  tally
}

fn scan_round(cues: Cues, frames: Frames, condition: Condition, order: Order) -> Tally {
  var tally = Tally {}
  match condition {
    :healthy => for lights in order { tally.add(scan_sound_slot(cues, frames, lights)) }
    :open(_) => {
      tally.add(scan_open_slot(cues, frames, order[0], slots.column_of(order)))
      for lights in order[1..] { tally.add(scan_sound_slot(cues, frames, lights)) }
    }
    :shorted(_) => {
      tally.add(scan_joined_slots(cues, frames, order[0], order[1]))
      for lights in order[2..] { tally.add(scan_leaky_slot(cues, frames, lights)) }
    }
  }

  tally
}

simd fn scan_sound_slot(cues: Cues, frames: Frames, lights: Lights) -> Tally {
  scan_batches(cues, frames, lights, (batch, lane) => slots.sound_slot(batch.nine(0, lane)))
}

simd fn scan_open_slot(cues: Cues, frames: Frames, lights: Lights, column: Lights) -> Tally {
  scan_batches(cues, frames, both(lights, column), (batch, lane) => {
    slots.open_slot(batch.nine(0, lane), batch.nine(1, lane))
  })
}

simd fn scan_joined_slots(cues: Cues, frames: Frames, first: Lights, second: Lights) -> Tally {
  scan_batches(cues, frames, both(first, second), (batch, lane) => {
    slots.joined_slots(batch.nine(0, lane), batch.nine(1, lane))
  })
}

simd fn scan_leaky_slot(cues: Cues, frames: Frames, lights: Lights) -> Tally {
  scan_batches(cues, frames, lights, (batch, lane) => slots.leaky_slot(batch.nine(0, lane)))
}

fn both(first: Lights, second: Lights) -> [LightNumber; 2 * lights_per_pin] {
  var lights: [LightNumber; 2 * lights_per_pin] = [0; 2 * lights_per_pin]
  lights[..lights_per_pin].copy_from(first)
  lights[lights_per_pin..].copy_from(second)
  lights
}

// Checks these lights in a round's first frames.
inline fn scan_batches<n>(
  cues: Cues,
  frames: Frames,
  lights: [LightNumber; n],
  check: fn(Batch<n>, Int) -> Counts,
) -> Tally {
  var requested = zeros, wrong = zeros, missing = zeros, ghosts = zeros
  for start in 0..frames by lanes {
    batch = cues.batch(lights, start)

    // With no light to turn on, the driver has no steps, so nothing is due and nothing glows.
    if batch.is_dark() { continue }
    for lane in 0..lanes {
      counts = check(batch, lane)
      is_wanted = start + u16(lane) < frames
      requested[lane] += if is_wanted { counts.requested } else { 0 }
      wrong[lane] += if is_wanted { counts.wrong } else { 0 }
      missing[lane] += if is_wanted { counts.missing } else { 0 }
      ghosts[lane] += if is_wanted { counts.ghosts } else { 0 }
    }
  }

  uneven = sum(wrong) - sum(missing) - sum(ghosts)
  Tally {
    exact: sum(requested) - uneven - sum(missing),
    uneven,
    missing: sum(missing),
    ghosts: sum(ghosts),
  }
}

// What each lane has counted.
type Counter = [i16; lanes]

const zeros: Counter = [0; lanes]

inline fn sum(counter: Counter) -> Int {
  var total: i32 = 0
  for lane in 0..lanes { total += counter[lane] }
  total
}

fn Tally.add(edit self, other: Tally) {
  @exact += other.exact
  @uneven += other.uneven
  @missing += other.missing
  @ghosts += other.ghosts
}

// One frame at a time, through the driver, the circuit and the eye that the other commands use.
fn plain_scan(animation: Animation, frames: Size, condition: Condition) -> Tally {
  claim never allocates

  var tally = Tally {}
  for frame in 0..frames {
    picture = animation.picture(frame)
    seen = Eye.after_frame(picture, condition)
    for light in all_lights {
      tally.count(due_charge(picture.level(light)), seen.charge(light))
    }
  }

  tally
}

fn Tally.count(edit self, due: Int, received: Int) {
  match (due > 0, received > 0) {
    (false, false) => {}
    (false, true) => @ghosts += 1
    (true, false) => @missing += 1
    (true, true) => if received == due { @exact += 1 } else { @uneven += 1 }
  }
}

pub fn Tally.report(self) -> Text {
  """
    Counting each light once in each frame:
      lit exactly as requested: {@exact.with_commas()}
      too bright or too dim: {@uneven.with_commas()}
      requested but dark: {@missing.with_commas()}
      ghost glows: {@ghosts.with_commas()}
    """
}
