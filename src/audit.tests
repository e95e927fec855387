import sim
import ./animations { Delays, Wave }
import ./driver { Picture }
import ./reel { Origin }
import ./wiring { Light, light_count }

test "every animation is exact on a healthy brooch" {
  tally = scan(each(Animation.all), 600, :healthy)
  expect tally.exact > 0 and tally == Tally { exact: tally.exact }
}

// AB is alone for the first five frames, and then AC joins it.
test "a fault's effects are counted" {
  broken = Light { anode: 0, cathode: 1 }
  expect scan(:fill, 6, :healthy) == Tally { exact: 7 }
  expect scan(:fill, 6, :open(broken)) == Tally { uneven: 1, missing: 6, ghosts: 5 * 16 }
}

test "a scan matches the plain one, wherever it stops in a batch or a round" {
  animation = each(Animation.all)
  frames = each(0, 1, 31, 32, 33, 249, 250, 251, 322, 440, 481, 550, 551, 2900)
  broken = Light { anode: 2, cathode: 5 }
  condition: Condition = each(:healthy, :open(broken), :shorted(broken))
  expect scan(animation, frames, condition) == plain_scan(animation, frames, condition)
}

test "a scan matches the plain one, whichever diode is broken" {
  animation = each(Animation.all)
  broken = each(all_lights)
  condition: Condition = each(:open(broken), :shorted(broken))
  expect scan(animation, 480, condition) == plain_scan(animation, 480, condition)
}

test "a scan that's shared among cores matches the plain one" {
  animation: Animation = each(:swarm, :fill)
  frames = rounds_per_piece * Int(animation.round_frames()) + each(0, 300)
  condition: Condition = :shorted(Light { anode: 9, cathode: 0 })
  expect scan(animation, frames, condition) == plain_scan(animation, frames, condition)
}

// Few choices make for ties and darkness. A blink's last frames have doses that are one tick apart.
test "any pictures get the eye's verdicts from a scan's own round" (
  broken: Light,
  waves: [Wave; 3],
) {
  kinds = 2 + Sim.below(5)
  cued = all_lights.map(_ => {
    choices: [(Wave, Int); 6] = [
      (:blink, 500),
      (waves[0], 0),
      (:blink, Sim.below(3)),
      (:switch_on, Sim.below(80)),
      (waves[1], Sim.below(3)),
      (waves[2], Sim.below(100)),
    ]
    sim.one_of(choices[..kinds])
  })

  var origins: [Origin; light_count] = [reel.origin(:blink); light_count]
  var delays: Delays = [0; light_count]
  for number, (wave, delay) in cued {
    (origins[number], delays[number]) = (reel.origin(wave), u16(delay))
  }

  cues = Cues { frames: 75, lingering_frames: 0, origins, delays, earlier_delays: delays }
  for condition in [Condition.healthy, :open(broken), :shorted(broken)] {
    var expected = Tally {}
    for age in 0..75 {
      var picture = Picture.dark()
      for number, (wave, delay) in cued { picture.set(all_lights[number], wave.level(age - delay)) }
      seen = Eye.after_frame(picture, condition)
      for light in all_lights {
        expected.count(due_charge(picture.level(light)), seen.charge(light))
      }
    }

    expect scan_round(cues, 75, condition, slots.order_for(condition)) == expected
  }
}
