// Why a reel's tape has the doses of an animation's levels.
part of reel

spec fn has_dose(doses: [Dose; tape_size], brightness: Brightness, wave: Wave, age: Int) -> Bool {
  require -lead_in <= age < track_size - lead_in

  doses[origin(wave) + age] == dose(dimmed(wave.level(age), brightness))
}

proof fn tape_plays(brightness: Brightness, wave: Wave, age: Int) {
  require -lead_in <= age < track_size - lead_in
  claim wave_tape(brightness).doses[origin(wave) + age] == dose(dimmed(wave.level(age), brightness))
}

// What the tape has for a light's wave in this stretch, and for its wave from the stretch before.
spec fn Playback.current(self, number: LightNumber, age: Int) -> Dose {
  require 0 <= age < longest_stretch + lanes

  @tape[@origins[number] - @delays[number] + age]
}

spec fn Playback.earlier(self, number: LightNumber, age: Int) -> Dose {
  require 0 <= age < longest_stretch + lanes

  @tape[@origins[number] - @earlier_delays[number] + @frames + age]
}

pub spec fn Playback.dose(self, number: LightNumber, start: Int, lane: Int) -> Dose {
  require 0 <= start <= longest_stretch, 0 <= lane < lanes

  max(
    @current(number, start + lane),
    if start < @lingering_frames { @earlier(number, start + lane) } else { 0 },
  )
}

spec fn Playback.is_of_built_in(
  self,
  built_in: BuiltIn,
  brightness: Brightness,
  round: Size,
) -> Bool {
  @tape == wave_tape(brightness).doses
    and @frames == built_in.round_frames()
    and @lingering_frames == built_in.lingering_frames(round)
    and @delays == built_in.delays(round)
    and @earlier_delays == built_in.delays(max(round - 1, 0))
    and every number in 0..light_count { @origins[number] == origin(built_in.wave(number)) }
}

spec fn Playback.is_of_sheet(self, sheet: Sheet, brightness: Brightness, stretch: Size) -> Bool {
  @frames == sheet_stretch_frames and @lingering_frames == 0 and every number in 0..light_count {
    every age in 0..sheet_stretch_frames {
      @current(number, age) == dose(
        dimmed(sheet.level(all_lights[number], stretch * sheet_stretch_frames + age), brightness)
      )
    }
  }
}

proof fn Playback.tape_has_level(
  self,
  built_in: BuiltIn,
  brightness: Brightness,
  round: Size,
  number: LightNumber,
  start: Size,
  lane: Int,
) {
  (age, frames, wave) = (start + lane, @frames, built_in.wave(number))

  require @is_of_built_in(built_in, brightness, round), 0 <= lane < lanes, age < frames

  claim @dose(number, start, lane) == dose(dimmed(built_in.level(round, age, number), brightness))

  tape_plays(brightness, wave, age - @delays[number])
  if start < @lingering_frames {
    now = built_in.wave_level(round, age, number)
    before = built_in.wave_level(round - 1, age + frames, number)
    tape_plays(brightness, wave, age + frames - @earlier_delays[number])
    driver.dimming_keeps_order(min(now, before), max(now, before), brightness, brightness)
    driver.dose_never_falls(
      dimmed(min(now, before), brightness),
      dimmed(max(now, before), brightness),
    )

    // A batch looks back a round in all of its lanes, even those in which a picture no longer does.
    if age >= @lingering_frames { animations.lingering_ends(built_in, round, age, number) }
  }
}
