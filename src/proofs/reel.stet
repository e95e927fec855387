// Why the tape has the doses of an animation's levels.
part of reel

spec fn has_dose(doses: [Dose; tape_size], wave: Wave, age: Int) -> Bool {
  require -lead_in <= age < track_size - lead_in

  doses[origin(wave) + age] == dose(wave.level(age))
}

proof fn tape_plays(wave: Wave, age: Int) {
  require -lead_in <= age < track_size - lead_in
  claim tape.doses[origin(wave) + age] == dose(wave.level(age))
}

// What the tape has for a light's wave in this round, and for its wave from the round before.
spec fn Cues.current(self, number: LightNumber, age: Int) -> Dose {
  require 0 <= age < longest_round + lanes

  tape.doses[@origins[number] - @delays[number] + age]
}

spec fn Cues.earlier(self, number: LightNumber, age: Int) -> Dose {
  require 0 <= age < longest_round + lanes

  tape.doses[@origins[number] - @earlier_delays[number] + @frames + age]
}

pub spec fn Cues.dose(self, number: LightNumber, start: Int, lane: Int) -> Dose {
  require 0 <= start <= longest_round, 0 <= lane < lanes

  max(
    @current(number, start + lane),
    if start < @lingering_frames { @earlier(number, start + lane) } else { 0 },
  )
}

proof fn Reel.tape_has_level(self, number: LightNumber, start: Size, lane: Int) {
  (age, frames, wave) = (start + lane, @cues.frames, @animation.wave(number))

  require 0 <= lane < lanes, age < frames

  claim @cues.dose(number, start, lane) == dose(@animation.level(@round, age, number))

  tape_plays(wave, age - @cues.delays[number])
  if start < @cues.lingering_frames {
    now = @animation.wave_level(@round, age, number)
    before = @animation.wave_level(@round - 1, age + frames, number)
    tape_plays(wave, age + frames - @cues.earlier_delays[number])
    driver.dose_never_falls(min(now, before), max(now, before))
  }
}
