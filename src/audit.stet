// Scans an animation as fast as it can, and compares what each light got with what it was due.
import parallel
import ./animations { Animation, Frames, longest_round }
import ./circuit { Condition }
import ./eye { Eye, due_charge }
import ./reel { Reel, doses_in, lanes }
import ./slots { Counts }
import ./wiring { Pin, all_lights, pin_count }

// Each light counts once for each frame.
pub data Tally {
  exact: Int = 0,    // requested, and got just its due
  uneven: Int = 0,   // requested, and was too bright or too dim
  missing: Int = 0,  // requested, and stayed dark
  ghosts: Int = 0,   // glowed without being requested
}

// Each core takes a piece of this many rounds at a time. A scan that fits in one starts no thread.
const rounds_per_piece = 64

// Only starting the threads allocates. A frame doesn't.
pub fn scan(animation: Animation, frames: Size, condition: Condition) -> Tally {
  tested claim same as plain_scan

  piece_frames = rounds_per_piece * Int(animation.round_frames())
  parallel.fold(
    frames.ceil_div(piece_frames),
    256,
    Tally {},
    (edit tally, piece) => {
      wanted = min(frames - piece * piece_frames, piece_frames)
      tally.add(scan_from(animation, piece * rounds_per_piece, wanted, condition))
    },
    (edit tally, take later) => tally.add(later),
  )
}

fn scan_from(animation: Animation, first_round: Size, frames: Size, condition: Condition) -> Tally {
  claim never allocates

  var tally = Tally {}, reel = Reel.new(animation, first_round, slots.order_for(condition))
  round_frames = Int(animation.round_frames())
  for round in 0..frames.ceil_div(round_frames) {
    wanted = u16(min(frames - round * round_frames, round_frames))
    tally.add(scan_round(reel, wanted, condition))
    reel.next_round()
  }

  tally
}

fn scan_round(reel: Reel, frames: Frames, condition: Condition) -> Tally {
  var tally = Tally {}
  match condition {
    :healthy => for slot in 0..pin_count { tally.add(scan_sound_slot(reel, slot, frames)) }
    :open(_) => {
      var strays: Strays = [0; longest_round + lanes]
      tally.add(scan_open_slot(reel, frames, edit strays))
      tally.add(scan_sound_slot(reel, 1, frames))
      for slot in 2..pin_count { tally.add(scan_detour_slot(reel, slot, frames, strays)) }
    }
    :shorted(_) => {
      tally.add(scan_joined_slots(reel, frames))
      for slot in 2..pin_count { tally.add(scan_leaky_slot(reel, slot, frames)) }
    }
  }

  tally
}

simd fn scan_sound_slot(reel: Reel, slot: Pin, frames: Frames) -> Tally {
  var counters = Counters { frames }
  for start in 0..frames by lanes {
    batch = reel.batch(slot, start)
    counters.add_batch(start, lane => slots.sound_slot(doses_in(batch, lane)))
  }

  counters.total()
}

// The charge that takes each detour around an open diode, by frame.
type Strays = [slots.Stray; longest_round + lanes]

simd fn scan_open_slot(reel: Reel, frames: Frames, edit strays: Strays) -> Tally {
  var counters = Counters { frames }
  for start in 0..frames by lanes {
    batch = reel.batch(0, start)
    counters.add_batch(start, lane => {
      (counts, stray) = slots.open_slot(doses_in(batch, lane))
      strays[Int(start) + lane] = stray
      counts
    })
  }

  counters.total()
}

simd fn scan_detour_slot(reel: Reel, slot: Pin, frames: Frames, strays: Strays) -> Tally {
  var counters = Counters { frames }
  for start in 0..frames by lanes {
    batch = reel.batch(slot, start)
    counters.add_batch(start, lane => {
      slots.detour_slot(doses_in(batch, lane), strays[Int(start) + lane])
    })
  }

  counters.total()
}

simd fn scan_joined_slots(reel: Reel, frames: Frames) -> Tally {
  var counters = Counters { frames }
  for start in 0..frames by lanes {
    (first, second) = (reel.batch(0, start), reel.batch(1, start))
    counters.add_batch(
      start,
      lane => slots.joined_slots(doses_in(first, lane), doses_in(second, lane)),
    )
  }

  counters.total()
}

simd fn scan_leaky_slot(reel: Reel, slot: Pin, frames: Frames) -> Tally {
  var counters = Counters { frames }
  for start in 0..frames by lanes {
    batch = reel.batch(slot, start)
    counters.add_batch(start, lane => slots.leaky_slot(doses_in(batch, lane)))
  }

  counters.total()
}

type Counter = [i16; lanes]

// What each lane has counted, in a slot's first frames of a round.
type Counters {
  frames: Frames,
  requested: Counter = [0; lanes],
  wrong: Counter = [0; lanes],
  missing: Counter = [0; lanes],
  ghosts: Counter = [0; lanes],
}

inline fn Counters.add_batch(edit self, start: Frames, check: fn(Int) -> Counts) {
  for lane in 0..lanes {
    counts = check(lane)
    is_wanted = start + u16(lane) < @frames
    @requested[lane] += if is_wanted { counts.requested } else { 0 }
    @wrong[lane] += if is_wanted { counts.wrong } else { 0 }
    @missing[lane] += if is_wanted { counts.missing } else { 0 }
    @ghosts[lane] += if is_wanted { counts.ghosts } else { 0 }
  }
}

inline fn Counters.total(self) -> Tally {
  (missing, ghosts) = (sum(@missing), sum(@ghosts))
  uneven = sum(@wrong) - missing - ghosts
  Tally { exact: sum(@requested) - uneven - missing, uneven, missing, ghosts }
}

inline fn sum(counter: Counter) -> Int {
  var total: i32 = 0
  for lane in 0..lanes { total += counter[lane] }
  total
}

fn Tally.add(edit self, other: Tally) {
  @exact += other.exact
  @uneven += other.uneven
  @missing += other.missing
  @ghosts += other.ghosts
}

// One frame at a time, through the driver, the circuit and the eye that the other commands use.
fn plain_scan(animation: Animation, frames: Size, condition: Condition) -> Tally {
  claim never allocates

  var tally = Tally {}
  for frame in 0..frames {
    picture = animation.picture(frame)
    seen = Eye.after_frame(picture, condition)
    for light in all_lights {
      tally.count(due_charge(picture.level(light)), seen.charge(light))
    }
  }

  tally
}

fn Tally.count(edit self, due: Int, received: Int) {
  match (due > 0, received > 0) {
    (false, false) => {}
    (false, true) => @ghosts += 1
    (true, false) => @missing += 1
    (true, true) => if received == due { @exact += 1 } else { @uneven += 1 }
  }
}

pub fn Tally.report(self) -> Text {
  """
    Counting each light once in each frame:
      lit exactly as requested: {@exact.with_commas()}
      too bright or too dim: {@uneven.with_commas()}
      requested but dark: {@missing.with_commas()}
      ghost glows: {@ghosts.with_commas()}
    """
}
