// Why the tape has the doses of an animation's levels.
part of reel

spec fn has_dose(doses: [Dose; tape_size], wave: Wave, age: Int) -> Bool {
  require -lead_in <= age < track_size - lead_in

  doses[origin(wave) + age] == dose(wave.level(age))
}

proof fn tape_plays(wave: Wave, age: Int) {
  require -lead_in <= age < track_size - lead_in
  claim tape.doses[origin(wave) + age] == dose(wave.level(age))

  prove has_dose(tape.doses, wave, age)
}

// What the tape has for a light's wave in this round, and for its wave from the round before.
spec fn Reel.current(self, number: LightNumber, age: Int) -> Dose {
  require 0 <= age < longest_round + lanes

  tape.doses[@origins[number] - @delays[number] + age]
}

spec fn Reel.earlier(self, number: LightNumber, age: Int) -> Dose {
  require 0 <= age < longest_round + lanes

  tape.doses[@origins[number] - @earlier_delays[number] + @frames + age]
}

proof fn Reel.tape_has_level(self, number: LightNumber, start: Frames, lane: Int) {
  require 0 <= lane < lanes

  age = start + lane
  claim if age < @frames {
    dose(@animation.level(@round, age, number)) == max(
      @current(number, age),
      if start < @lingering_frames { @earlier(number, age) } else { 0 },
    )
  }

  if age < @frames {
    unfold @animation.level(@round, age, number)
    tape_plays(@animation.wave(number), age - @delays[number])
    if start < @lingering_frames {
      (now, before) = (
        @animation.wave_level(@round, age, number),
        @animation.wave_level(@round - 1, age + @frames, number),
      )
      tape_plays(@animation.wave(number), age + @frames - @earlier_delays[number])
      driver.dose_never_falls(min(now, before), max(now, before))
      if age >= @lingering_frames { animations.lingering_ends(@animation, @round, age, number) }
    }
  }
}
