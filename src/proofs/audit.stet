// Why a scan, which goes slot by slot through each stretch, counts what the frames do one by one.
part of audit

// What one job counts in a stretch's first frames.
spec fn job_total(playback: Playback, job: Job, frames: Int, kind: Outcome) -> Int {
  require frames <= animations.longest_stretch

  if frames <= 0 { return 0 }
  job_total(playback, job, frames - 1, kind) + job.count(playback.frame(frames - 1), kind)
}

spec fn Tally.is_total_of(self, playback: Playback, job: Job, frames: Frames) -> Bool {
  every kind: Outcome {
    @of(kind) == job_total(playback, job, frames, kind) and @of(kind).abs() <= 1 << 30
  }
}

proof fn idle_job_counts_nothing(playback: Playback, job: Job, frames: Int, kind: Outcome) {
  require job.rule is :idle, frames <= animations.longest_stretch
  claim job_total(playback, job, frames, kind) == 0
}

// What the jobs of a stretch's first slots count between them.
spec fn stretch_total(
  playback: Playback,
  condition: Condition,
  order: Order,
  slots_done: Int,
  frames: Int,
  kind: Outcome,
) -> Int {
  require frames <= animations.longest_stretch

  slots.sum_of_pins(slot => if slot < slots_done {
    job_total(playback, slots.job_at(condition, order, slot), frames, kind)
  } else {
    0
  })
}

proof fn stretch_is_its_frames(
  reel: Reel,
  condition: Condition,
  order: Order,
  frames: Int,
  kind: Outcome,
) {
  first = reel.stretch * reel.animation.stretch_frames()

  require slots.is_order_for(order, condition)
  require 0 <= frames <= reel.animation.stretch_frames(), first + frames <= most_frames

  claim true_count(reel.animation, first + frames, condition, kind)
    == true_count(reel.animation, first, condition, kind)
      + stretch_total(reel.playback, condition, order, pin_count, frames, kind)

  if frames > 0 {
    age = frames - 1
    stretch_is_its_frames(reel, condition, order, age, kind)
    reel.has_doses_of_pictures(age)
    slots.jobs_count_the_frame(
      reel.playback.frame(age),
      reel.animation.picture(first + age),
      condition,
      order,
      kind,
    )
  }
}

// A batch has the job's lights, and then any others.
spec fn is_batch_for<n>(lights: [LightNumber; n], job: Job) -> Bool {
  (n == lights_per_pin or n == 2 * lights_per_pin) and every place in 0..lights_per_pin {
    lights[place] == job.lights[place] and lights[n - lights_per_pin + place] == job.others[place]
  }
}

spec fn lane_count<n>(batch: Batch<n>, lane: Int, rule: slots.Rule, kind: Outcome) -> Int {
  require 0 <= lane < lanes, n == lights_per_pin or n == 2 * lights_per_pin

  rule.count(batch.nine(0, lane), batch.nine(n / lights_per_pin - 1, lane), kind)
}

proof fn lane_is_a_frame<n>(
  playback: Playback,
  lights: [LightNumber; n],
  job: Job,
  start: Frames,
  lane: Int,
  kind: Outcome,
) {
  batch = playback.batch(lights, start)

  require is_batch_for(lights, job),
    start % lanes == 0,
    0 <= lane < lanes,
    start + lane < animations.longest_stretch

  claim job_total(playback, job, start + lane + 1, kind)
    == job_total(playback, job, start + lane, kind) + lane_count(batch, lane, job.rule, kind)

  prove batch.nine(0, lane) == slots.pick(playback.frame(start + lane), job.lights)
  prove batch.nine(n / lights_per_pin - 1, lane)
    == slots.pick(playback.frame(start + lane), job.others)
}

proof fn dark_batch_counts_nothing<n>(
  playback: Playback,
  lights: [LightNumber; n],
  job: Job,
  start: Frames,
  end: Int,
  kind: Outcome,
) {
  batch = playback.batch(lights, start)

  require is_batch_for(lights, job),
    start % lanes == 0,
    start <= end <= min(start + lanes, animations.longest_stretch),
    batch.is_dark()

  claim job_total(playback, job, end, kind) == job_total(playback, job, start, kind)

  if end > start {
    lane = end - 1 - start
    dark_batch_counts_nothing(playback, lights, job, start, end - 1, kind)
    lane_is_a_frame(playback, lights, job, start, lane, kind)
    slots.darkness_counts_nothing(
      job.rule,
      batch.nine(0, lane),
      batch.nine(n / lights_per_pin - 1, lane),
      kind,
    )
  }
}

spec fn counted(
  requested: Counter,
  wrong: Counter,
  missing: Counter,
  ghosts: Counter,
  kind: Outcome,
) -> Int {
  match kind {
    :exact => requested.sum() - wrong.sum() + ghosts.sum()
    :uneven => wrong.sum() - missing.sum() - ghosts.sum()
    :missing => missing.sum()
    :ghost => ghosts.sum()
  }
}

// No lane has counted more than it can in the batches that it has done, so none overflows.
spec fn has_room(counter: Counter, start: Int, next_lane: Int) -> Bool {
  every lane in 0..lanes {
    Int(counter[lane]).abs() <= start + if lane < next_lane { lanes } else { 0 }
  }
}

proof fn healthy_frames_are_exact(animation: Animation, frames: Size) {
  claim every kind: Outcome {
    true_count(animation, frames, :healthy, kind)
      == if kind is :exact { requested_count(animation, frames) } else { 0 }
  }

  if frames > 0 {
    healthy_frames_are_exact(animation, frames - 1)
    healthy_lights_are_exact(animation.picture(frames - 1), light_count)
  }
}

proof fn healthy_lights_are_exact(picture: driver.Picture, lights: Size) {
  require lights <= light_count
  claim every kind: Outcome {
    outcomes.count_in(picture, :healthy, kind, lights)
      == if kind is :exact {
        all_lights[..lights].count(light => picture.level(light) > 0)
      } else {
        0
      }
  }

  if lights > 0 { healthy_lights_are_exact(picture, lights - 1) }
}
