// Scans an animation as fast as it can, and compares what each light got with what it was due.
import parallel
import ./animations { Animation, Frames, most_frames }
import ./circuit { Condition }
import ./driver
import ./eye { Eye, due_charge }
import ./outcomes { Outcome }
import ./reel { Batch, Playback, Reel, lanes }
import ./slots { Counts, Job, Lights, Order }
import ./wiring { LightNumber, all_lights, light_count, lights_per_pin, pin_count }

part proofs/audit

// Each light counts once for each frame.
pub data Tally {
  exact: Int = 0,    // requested, and got just its due
  uneven: Int = 0,   // requested, and was too bright or too dim
  missing: Int = 0,  // requested, and stayed dark
  ghosts: Int = 0,   // glowed without being requested
}

spec fn Tally.of(self, kind: Outcome) -> Int {
  match kind {
    :exact => @exact
    :uneven => @uneven
    :missing => @missing
    :ghost => @ghosts
  }
}

// How many times a light has this outcome in an animation's first frames.
spec fn true_count(animation: Animation, frames: Int, condition: Condition, kind: Outcome) -> Int {
  require frames <= most_frames
  claim 0 <= result <= light_count * max(frames, 0)

  if frames <= 0 { return 0 }
  true_count(animation, frames - 1, condition, kind)
    + outcomes.count_in(animation.picture(frames - 1), condition, kind, light_count)
}

spec fn requested_count(animation: Animation, frames: Int) -> Int {
  require frames <= most_frames

  if frames <= 0 { return 0 }
  requested_count(animation, frames - 1)
    + all_lights.count(light => animation.picture(frames - 1).level(light) > 0)
}

// A scan is cut into pieces of this many stretches. One that fits in a single piece starts no
// thread.
const stretches_per_piece = 64

// The cores take runs of pieces, and this many keeps them evenly busy.
const most_parts = 64

// Only starting the threads, and the list of their tallies, allocate. A frame doesn't.
pub fn scan(animation: Animation, frames: Size, condition: Condition) -> Tally {
  claim never panics
  claim same as plain_scan
  claim every kind: Outcome {
    result.of(kind) == true_count(animation, frames, condition, kind)
  }

  // A healthy brooch is never accused, and none of its requested lights is passed over.
  claim if condition is :healthy {
    result.exact == requested_count(animation, frames)
      and result.uneven == 0
      and result.missing == 0
      and result.ghosts == 0
  } by {
    healthy_frames_are_exact(animation, frames)
  }

  stretches = stretches_per_part(animation, frames)
  part_frames = stretches * Int(animation.stretch_frames())
  parts = parallel.filled_by(
    frames.ceil_div(part_frames),
    part => scan_part(animation, frames, condition, stretches, part),
  )
  var tally = Tally {}
  for part, counted in parts {
    invariant every kind: Outcome {
      tally.of(kind) == true_count(animation, min(part * part_frames, frames), condition, kind)
    }

    tally.add(counted)
  }

  tally
}

fn stretches_per_part(animation: Animation, frames: Size) -> Size {
  claim result > 0 and frames.ceil_div(result * animation.stretch_frames()) <= most_parts

  pieces = frames.ceil_div(stretches_per_piece * Int(animation.stretch_frames()))
  stretches_per_piece * max(pieces.ceil_div(most_parts), 1)
}

// All that a core does for one part of a scan, each of which has this many stretches but for the
// last.
fn scan_part(
  animation: Animation,
  frames: Size,
  condition: Condition,
  stretches: Size,
  part: Size,
) -> Tally {
  spec first = part * stretches * animation.stretch_frames()
  proved require stretches > 0 and first < frames
  claim never allocates
  claim every kind: Outcome {
    true_count(animation, first, condition, kind) + result.of(kind) == true_count(
      animation,
      min(first + stretches * animation.stretch_frames(), frames),
      condition,
      kind,
    )
  }

  part_frames = stretches * Int(animation.stretch_frames())
  scan_from(animation, part * stretches, min(frames - part * part_frames, part_frames), condition)
}

fn scan_from(
  animation: Animation,
  first_stretch: Size,
  frames: Size,
  condition: Condition,
) -> Tally {
  spec first = first_stretch * animation.stretch_frames()
  proved require first + frames <= most_frames
  claim never allocates
  claim every kind: Outcome {
    true_count(animation, first, condition, kind) + result.of(kind)
      == true_count(animation, first + frames, condition, kind)
  }

  var tally = Tally {}, reel = Reel.new(animation, first_stretch)
  order = slots.order_for(condition)
  stretch_frames = Int(animation.stretch_frames())
  for stretch in 0..frames.ceil_div(stretch_frames) {
    invariant reel.animation == animation and reel.stretch == first_stretch + stretch
    invariant every kind: Outcome {
      true_count(animation, first, condition, kind) + tally.of(kind)
        == true_count(animation, first + min(stretch * stretch_frames, frames), condition, kind)
    }

    wanted = u16(min(frames - stretch * stretch_frames, stretch_frames))
    prove every kind: Outcome {
      true_count(animation, first + stretch * stretch_frames + wanted, condition, kind)
        == true_count(animation, first + stretch * stretch_frames, condition, kind)
          + stretch_total(reel.playback, condition, order, pin_count, wanted, kind)
    } by {
      stretch_is_its_frames(reel, condition, order, wanted, kind)
    }

    tally.add(scan_stretch(reel.playback, wanted, condition, order))
    reel.next_stretch()
  }

  tally
}

fn scan_stretch(playback: Playback, frames: Frames, condition: Condition, order: Order) -> Tally {
  claim every kind: Outcome {
    result.of(kind) == stretch_total(playback, condition, order, pin_count, frames, kind)
  }

  var tally = Tally {}
  match condition {
    :healthy => for done, lights in order {
      invariant every kind: Outcome {
        tally.of(kind) == stretch_total(playback, condition, order, done, frames, kind)
      }

      tally.add(scan_sound_slot(playback, frames, lights))
    }
    :open(_) => {
      tally.add(scan_open_slot(playback, frames, order[0], slots.column_of(order)))
      for done, lights in order[1..] {
        invariant every kind: Outcome {
          tally.of(kind) == stretch_total(playback, condition, order, 1 + done, frames, kind)
        }

        tally.add(scan_sound_slot(playback, frames, lights))
      }
    }
    :shorted(_) => {
      tally.add(scan_joined_slots(playback, frames, order[0], order[1]))
      prove every kind: Outcome {
        job_total(playback, slots.job_at(condition, order, 1), frames, kind) == 0
      } by {
        idle_job_counts_nothing(playback, slots.job_at(condition, order, 1), frames, kind)
      }

      for done, lights in order[2..] {
        invariant every kind: Outcome {
          tally.of(kind) == stretch_total(playback, condition, order, 2 + done, frames, kind)
        }

        tally.add(scan_leaky_slot(playback, frames, lights))
      }
    }
  }

  tally
}

simd fn scan_sound_slot(playback: Playback, frames: Frames, lights: Lights) -> Tally {
  spec job = Job { rule: :sound, lights, others: lights }
  claim result.is_total_of(playback, job, frames)

  scan_batches(playback, frames, lights, proof_only(job), (batch, lane) => {
    slots.sound_slot(batch.nine(0, lane))
  })
}

simd fn scan_open_slot(
  playback: Playback,
  frames: Frames,
  lights: Lights,
  column: Lights,
) -> Tally {
  spec job = Job { rule: :open, lights, others: column }
  claim result.is_total_of(playback, job, frames)

  scan_batches(playback, frames, both(lights, column), proof_only(job), (batch, lane) => {
    slots.open_slot(batch.nine(0, lane), batch.nine(1, lane))
  })
}

simd fn scan_joined_slots(
  playback: Playback,
  frames: Frames,
  first: Lights,
  second: Lights,
) -> Tally {
  spec job = Job { rule: :joined, lights: first, others: second }
  claim result.is_total_of(playback, job, frames)

  scan_batches(playback, frames, both(first, second), proof_only(job), (batch, lane) => {
    slots.joined_slots(batch.nine(0, lane), batch.nine(1, lane))
  })
}

simd fn scan_leaky_slot(playback: Playback, frames: Frames, lights: Lights) -> Tally {
  spec job = Job { rule: :leaky, lights, others: lights }
  claim result.is_total_of(playback, job, frames)

  scan_batches(playback, frames, lights, proof_only(job), (batch, lane) => {
    slots.leaky_slot(batch.nine(0, lane))
  })
}

fn both(first: Lights, second: Lights) -> [LightNumber; 2 * lights_per_pin] {
  var lights: [LightNumber; 2 * lights_per_pin] = [0; 2 * lights_per_pin]
  lights[..lights_per_pin].copy_from(first)
  lights[lights_per_pin..].copy_from(second)
  lights
}

// Checks these lights in a stretch's first frames.
inline fn scan_batches<n>(
  playback: Playback,
  frames: Frames,
  lights: [LightNumber; n],
  job: ProofOnly<Job>,
  check: fn(Batch<n>, Int) -> Counts,
) -> Tally {
  proved require is_batch_for(lights, job)
  proved require every batch: Batch<n> {
    every lane in 0..lanes {
      check(batch, lane).is_within(slots.most_counted) and every kind: Outcome {
        check(batch, lane).of(kind) == lane_count(batch, lane, job.rule, kind)
      }
    }
  }

  claim result.is_total_of(playback, job, frames)

  var requested = zeros, wrong = zeros, missing = zeros, ghosts = zeros
  for start in 0..frames by lanes {
    invariant has_room(requested, start, 0)
      and has_room(wrong, start, 0)
      and has_room(missing, start, 0)
      and has_room(ghosts, start, 0)
    invariant every kind: Outcome {
      counted(requested, wrong, missing, ghosts, kind)
        == job_total(playback, job, min(start, frames), kind)
    }

    batch = playback.batch(lights, start)

    // With no light to turn on, the driver has no steps, so nothing is due and nothing glows.
    if batch.is_dark() {
      prove every kind: Outcome {
        job_total(playback, job, min(start + lanes, frames), kind)
          == job_total(playback, job, start, kind)
      } by {
        dark_batch_counts_nothing(playback, lights, job, start, min(start + lanes, frames), kind)
      }

      continue
    }

    for lane in 0..lanes {
      invariant has_room(requested, start, lane)
        and has_room(wrong, start, lane)
        and has_room(missing, start, lane)
        and has_room(ghosts, start, lane)
      invariant every kind: Outcome {
        counted(requested, wrong, missing, ghosts, kind)
          == job_total(playback, job, min(start + lane, frames), kind)
      }

      counts = check(batch, lane)
      is_wanted = start + u16(lane) < frames
      prove every kind: Outcome {
        if is_wanted {
          job_total(playback, job, start + lane + 1, kind)
            == job_total(playback, job, start + lane, kind) + counts.of(kind)
        }
      } by {
        lane_is_a_frame(playback, lights, job, start, lane, kind)
      }

      requested[lane] += if is_wanted { counts.requested } else { 0 }
      wrong[lane] += if is_wanted { counts.wrong } else { 0 }
      missing[lane] += if is_wanted { counts.missing } else { 0 }
      ghosts[lane] += if is_wanted { counts.ghosts } else { 0 }
    }
  }

  uneven = sum(wrong) - sum(missing) - sum(ghosts)
  Tally {
    exact: sum(requested) - uneven - sum(missing),
    uneven,
    missing: sum(missing),
    ghosts: sum(ghosts),
  }
}

// What each lane has counted.
type Counter = [i16; lanes]

const zeros: Counter = [0; lanes]

inline fn sum(counter: Counter) -> Int {
  claim result == counter.sum() and result.abs() <= lanes << 15

  var total: i32 = 0
  for lane in 0..lanes { total += counter[lane] }
  total
}

fn Tally.add(edit self, other: Tally) {
  proved require every kind: Outcome {
    (@of(kind) + other.of(kind)).abs() <= light_count * most_frames
  }

  claim never panics
  claim every kind: Outcome { @of(kind) == (old self).of(kind) + other.of(kind) }

  @exact += other.exact
  @uneven += other.uneven
  @missing += other.missing
  @ghosts += other.ghosts
}

// One frame at a time, through the driver, the circuit and the eye that the other commands use.
fn plain_scan(animation: Animation, frames: Size, condition: Condition) -> Tally {
  claim never allocates
  claim every kind: Outcome {
    result.of(kind) == true_count(animation, frames, condition, kind)
  }

  var tally = Tally {}
  for frame in 0..frames {
    picture = animation.picture(frame)
    seen = Eye.after_frame(picture, condition)
    for done, light in all_lights {
      invariant every kind: Outcome {
        tally.of(kind)
          == true_count(animation, frame, condition, kind)
            + outcomes.count_in(picture, condition, kind, done)
      }

      proof unfold outcomes.outcome_in(picture, condition, light)
      tally.count(due_charge(picture.level(light)), seen.charge(light))
    }
  }

  tally
}

fn Tally.count(edit self, due: Int, received: Int) {
  proved require due >= 0 and received >= 0
  claim every kind: Outcome {
    @of(kind) == (old self).of(kind) + Int(outcomes.outcome(due, received) == kind)
  }

  match (due > 0, received > 0) {
    (false, false) => {}
    (false, true) => @ghosts += 1
    (true, false) => @missing += 1
    (true, true) => if received == due { @exact += 1 } else { @uneven += 1 }
  }
}

pub fn Tally.report(self) -> Text {
  """
    Counting each light once in each frame:
      lit exactly as requested: {@exact.with_commas()}
      too bright or too dim: {@uneven.with_commas()}
      requested but dark: {@missing.with_commas()}
      ghost glows: {@ghosts.with_commas()}
    """
}
