import sim
import ./animations { BuiltIn, Delays, Source, Wave }
import ./driver { Brightness, Picture }
import ./reel { Origin }
import ./sheet { Cue, Entry, Sheet }
import ./sheet_text
import ./wiring { Light, light_count }

test "every animation is exact on a healthy brooch" {
  tally = scan(Animation { source: :built_in(each(BuiltIn.all)) }, 600, :healthy)
  expect tally.exact > 0 and tally == Tally { exact: tally.exact }
}

test "dimming puts no light out, and leaves each one exact" {
  source = Source.built_in(each(BuiltIn.all))
  expect scan(Animation { source, brightness: each(1..100) }, 600, :healthy)
    == scan(Animation { source }, 600, :healthy)
}

// AB is alone for the first five frames, and then AC joins it.
test "a fault's effects are counted" {
  broken = Light { anode: 0, cathode: 1 }
  fill = Animation { source: :built_in(:fill) }
  expect scan(fill, 6, :healthy) == Tally { exact: 7 }
  expect scan(fill, 6, :open(broken)) == Tally { uneven: 1, missing: 6, ghosts: 5 * 16 }
}

test "a scan matches the plain one, wherever it stops in a batch or a stretch" {
  animation = Animation { source: :built_in(each(BuiltIn.all)) }
  frames = each(0, 1, 31, 32, 33, 249, 250, 251, 322, 440, 481, 550, 551, 2900)
  broken = Light { anode: 2, cathode: 5 }
  condition: Condition = each(:healthy, :open(broken), :shorted(broken))
  expect scan(animation, frames, condition) == plain_scan(animation, frames, condition)
}

test "a scan matches the plain one, whichever diode is broken" {
  animation = Animation { source: :built_in(each(BuiltIn.all)) }
  broken = each(all_lights)
  condition: Condition = each(:open(broken), :shorted(broken))
  expect scan(animation, 480, condition) == plain_scan(animation, 480, condition)
}

test "a scan that's shared among cores matches the plain one" {
  animation = Animation { source: :built_in(each(:swarm, :fill)) }
  frames = stretches_per_piece * Int(animation.stretch_frames()) + each(0, 300)
  condition: Condition = :shorted(Light { anode: 9, cathode: 0 })
  expect scan(animation, frames, condition) == plain_scan(animation, frames, condition)
}

// Dimming makes levels tie, which changes what a fault does to them.
test "a dimmed scan matches the plain one" {
  animation = Animation { source: :built_in(each(BuiltIn.all)), brightness: each(1, 2, 37, 99) }
  broken = Light { anode: 2, cathode: 5 }
  condition: Condition = each(:open(broken), :shorted(broken))
  expect scan(animation, 600, condition) == plain_scan(animation, 600, condition)
}

// Few choices make for ties and darkness. A blink's last frames have doses that are one tick apart.
test "any pictures get the eye's verdicts from a scan's own stretch" (
  broken: Light,
  waves: [Wave; 3],
) {
  kinds = 2 + Sim.below(5)
  played = all_lights.map(_ => {
    choices: [(Wave, Int); 6] = [
      (:blink, 500),
      (waves[0], 0),
      (:blink, Sim.below(3)),
      (:switch_on, Sim.below(80)),
      (waves[1], Sim.below(3)),
      (waves[2], Sim.below(100)),
    ]
    sim.one_of(choices[..kinds])
  })

  var origins: [Origin; light_count] = [reel.origin(:blink); light_count]
  var delays: Delays = [0; light_count]
  for number, (wave, delay) in played {
    (origins[number], delays[number]) = (reel.origin(wave), u16(delay))
  }

  playback = Playback {
    tape: reel.full_tape.doses,
    frames: 75,
    lingering_frames: 0,
    origins,
    delays,
    earlier_delays: delays,
  }

  for condition in [Condition.healthy, :open(broken), :shorted(broken)] {
    var expected = Tally {}
    for age in 0..75 {
      var picture = Picture.dark()
      for number, (wave, delay) in played {
        picture.set(all_lights[number], wave.level(age - delay))
      }

      seen = Eye.after_frame(picture, condition)
      for light in all_lights {
        expected.count(due_charge(picture.level(light)), seen.charge(light))
      }
    }

    expect scan_stretch(playback, 75, condition, slots.order_for(condition)) == expected
  }
}

test "a sheet's scan matches the plain one, wherever the sheet ends and the scan stops" {
  length = each(3, 64, 65, 360_000)
  sheet = sheet_text.parse("""
    length {length}
    0 body=50 CF
    1 C*=90
    2 fade lantern
    {length} fade *F=7 lantern=0
    """)
  animation = Animation { source: :sheet(sheet) }
  frames = each(0, 1, 33, 64, 65, 200, stretches_per_piece * animations.sheet_stretch_frames + 70)
  broken = Light { anode: 2, cathode: 5 }
  condition: Condition = each(:healthy, :open(broken), :shorted(broken))
  expect scan(animation, frames, condition) == plain_scan(animation, frames, condition)
}

test "any sheet's scan matches the plain one" (
  lines: List<(u8, Bool, u8, List<Light>)>,
  last_frame: u8,
  condition: Condition,
  brightness: Brightness,
) {
  entries = lines.map(((frame, fades, level, lights)) => {
    Entry.new(lights, Cue { frame: u32(frame) % (u32(last_frame) + 2), level, fades })
  })

  source = Source.sheet(Sheet.new(Int(last_frame) + 1, entries))
  for animation in [Animation { source }, Animation { source, brightness }] {
    expect scan(animation, 300, condition) == plain_scan(animation, 300, condition)
  }
}
