import ./samples { ab, ac, ji }

fn hold(frame: Age, level: Level, light: Light = ab) -> Entry {
  Entry.new([light], Cue { frame, level, fades: false })
}

fn fade(frame: Age, level: Level, light: Light = ab) -> Entry {
  Entry.new([light], Cue { frame, level, fades: true })
}

// AB's levels in the first six frames of a sheet whose length is 4.
fn levels(entries: List<Entry>) -> List<Level> {
  sheet = Sheet.new(4, entries)
  List.filled_by(6, frame => sheet.picture(frame).level(ab))
}

expect levels([]) == [0, 0, 0, 0, 0, 0]
expect levels([hold(2, 9)]) == [0, 0, 9, 9, 0, 0]
expect levels([fade(3, 10)]) == [0, 3, 6, 10, 0, 3]
expect levels([fade(3, 0), hold(0, 10)]) == [10, 6, 3, 0, 10, 6]
expect levels([fade(0, 7)]) == [7, 7, 7, 7, 7, 7]
expect levels([hold(4, 8)]) == [0, 0, 0, 0, 0, 0]
expect levels([fade(4, 8)]) == [0, 2, 4, 6, 0, 2]
expect levels([fade(4, 8), hold(2, 200, ac)]) == [0, 2, 4, 6, 0, 2]
expect levels([fade(2, 8), hold(2, 6)]) == [0, 0, 6, 6, 0, 0]
expect levels([hold(2, 6), fade(2, 8)]) == [0, 4, 8, 8, 0, 4]

test "the longest fade keeps to its line, in any round" {
  sheet = Sheet.new(longest_sheet, [hold(0, 255), fade(longest_sheet, 254), fade(360_000, 255, ji)])
  start = longest_sheet * each(0, 1, 1 << 44)
  expect [0, 1, 359_999].map(age => sheet.level(ab, start + age)) == [255, 254, 254]
  expect [1411, 1412, 359_999].map(age => sheet.level(ji, start + age)) == [0, 1, 254]
}

// With few frames and lights, cues often tie.
type Early = u32 where it <= 12
data Written { frame: Early, fades: Bool, level: Level, chosen: [Bool; 3] }

fn Written.lights(self) -> List<Light> {
  [0, 1, 2].filter(at => @chosen[at]).map(at => [ab, ac, ji][at])
}

test "a sheet's pictures match a plain reading of its lines" (lines: List<Written>, end: Early) {
  length = Int(end) + 1
  kept = lines.filter(line => line.frame <= length)
  sheet = Sheet.new(length, kept.map(line => {
    Entry.new(line.lights(), Cue { frame: line.frame, level: line.level, fades: line.fades })
  }))

  for light in [ab, ac, ji, all_lights[40]] {
    own = kept.filter(line => line.lights().has(light))
    for frame in 0..2 * length + 1 {
      expect sheet.picture(frame).level(light) == plain_level(own, length, frame % length)
    }
  }
}

// The plain version looks through one light's lines for each frame, and sorts nothing.
fn plain_level(lines: [Written], length: Int, now: Int) -> Int {
  var start = 0, from = 0
  for frame in 0..=length {
    line = lines.last_where(each => each.frame == frame) else continue
    if frame <= now {
      (start, from) = (frame, Int(line.level))
    } else if line.fades {
      return (from * (frame - now) + Int(line.level) * (now - start)) / (frame - start)
    } else {
      break
    }
  }

  from
}
