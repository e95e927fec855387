// What the brooch can play: one of four built-in animations, or a jeweller's cue sheet.
import ./driver { Brightness, Level, Picture, full_brightness, full_level }
import ./firefly { Spot }
import ./sheet { Sheet }
import ./wiring { Light, LightNumber, light_count }

pub data Animation { source: Source, brightness: Brightness = full_brightness }

pub type Source = built_in(BuiltIn) | sheet(Sheet)

// Frames are counted in a Size, and this is the largest.
pub const most_frames = 1 << 56

pub fn Animation.picture(self, frame: Size) -> Picture {
  // The claims of play and scan are about this picture, and show draws it for a sheet's frame.
  claim if @source is :sheet(sheet) { result == sheet.picture(frame).dimmed(@brightness) }
  claim if @source is :built_in(built_in) { result == built_in.picture(frame).dimmed(@brightness) }

  undimmed = match @source {
    :built_in(built_in) => built_in.picture(frame)
    :sheet(sheet) => sheet.picture(frame)
  }

  undimmed.dimmed(@brightness)
}

// A scan takes a stretch of frames at a time. For a built-in animation, that's one round. A sheet's
// round can have any length, so its stretches have this many frames, and may cross a round's end.
pub const sheet_stretch_frames = 64

pub fn Animation.stretch_frames(self) -> Frames {
  match @source {
    :built_in(built_in) => built_in.round_frames()
    :sheet(_) => sheet_stretch_frames
  }
}

// In each round of these, every light plays a wave of brightness, after a delay of its own.
pub type BuiltIn =
  | swarm   // the lights flash at random, and slowly fall into step
  | flight  // the wings beat and the lantern pulses
  | ripple  // rings spread from the lantern
  | fill    // the lights come on one by one, and none dims as its slot fills

pub fn BuiltIn.picture(self, frame: Size) -> Picture {
  claim never allocates
  claim never panics
  claim every light: Light {
    result.level(light) == @level(frame / @round_frames(), frame % @round_frames(), light.number())
  }

  (round, age) = (frame / @round_frames(), frame % @round_frames())
  var picture = Picture.dark()
  @paint(edit picture, round, age)
  if age < @lingering_frames(round) { @paint(edit picture, round - 1, age + @round_frames()) }
  picture
}

// A light's level at this age of a round: its wave, or what's left of the one from the round
// before.
pub spec fn BuiltIn.level(self, round: Size, age: Size, number: LightNumber) -> Level {
  opaque

  require age < longest_stretch

  current = @wave_level(round, age, number)
  if age < @lingering_frames(round) {
    max(current, @wave_level(round - 1, age + @round_frames(), number))
  } else {
    current
  }
}

pub spec fn BuiltIn.wave_level(self, round: Size, age: Size, number: LightNumber) -> Level {
  @wave(number).level(age - @delays(round)[number])
}

// Raises each light to the level that it has this many frames after the round's start.
fn BuiltIn.paint(self, edit picture: Picture, round: Size, age: Int) {
  proved require 0 <= age < 2 * longest_stretch
  claim every light: Light {
    picture.level(light) == max((old picture).level(light), @wave_level(round, age, light.number()))
  }

  delays = @delays(round)
  for number, spot in firefly.spots {
    invariant every light: Light {
      picture.level(light) == max(
        (old picture).level(light),
        if light.number() < number { @wave_level(round, age, light.number()) } else { 0 },
      )
    }

    prove spot.light.number() == number
    level = @wave(number).level(age - delays[number])
    picture.set(spot.light, max(picture.level(spot.light), level))
  }
}

pub type Wave = blink | steady | wingbeat | pulse | ring | switch_on

// The level this many frames after a light's delay is over. The age is negative until then.
pub fn Wave.level(self, age: Int) -> Level {
  match self {
    :blink => flash(age, blink_rise, blink_fade)
    :steady => 50
    :wingbeat => flash(age.floor_mod(60), 8, 30)
    :pulse => max(30, flash(age.floor_mod(240), 50, 150))
    :ring => flash(age.floor_mod(110), 10, 45)
    :switch_on => if age >= 0 { 200 } else { 0 }
  }
}

const blink_rise = 12
const blink_fade = 60

// A flash that began this many frames ago. It rises and then fades, over these numbers of frames.
inline fn flash(age: Int, rise: Int, fade: Int) -> Level {
  if age < 0 or age >= rise + fade { return 0 }
  u8(if age < rise { full_level * age / rise } else { full_level * (rise + fade - age) / fade })
}

// So a scan needn't stop looking at the round before on the very frame that a picture does.
pub proof fn lingering_ends(animation: BuiltIn, round: Size, age: Size, number: LightNumber) {
  require 0 < animation.lingering_frames(round) <= age < longest_stretch
  claim animation.wave_level(round - 1, age + animation.round_frames(), number) == 0
}

pub fn BuiltIn.wave(self, number: LightNumber) -> Wave {
  match self {
    :swarm => :blink
    :flight => match firefly.spots[number].part {
      :head | :body => :steady
      :wing => :wingbeat
      :lantern => :pulse
    }
    :ripple => :ring
    :fill => :switch_on
  }
}

// No round of a built-in animation is longer, since each is one stretch.
pub const longest_stretch = 550

// A number of frames within a stretch.
pub type Frames = u16 where it <= longest_stretch

// A round has to hold a whole number of any wave that repeats.
pub fn BuiltIn.round_frames(self) -> Frames {
  match self {
    :swarm => 250
    :flight => 2 * 240
    :ripple => 4 * 110
    :fill => fill_delay * light_count + 100  // The full brooch is held for a second.
  }
}

// For how long the waves of the round before can run on into this one, as a late blink does.
pub fn BuiltIn.lingering_frames(self, round: Size) -> Frames {
  if self is :swarm and round > 0 { blink_rise + blink_fade } else { 0 }
}

// By the lights' numbers.
pub type Delays = [Frames; light_count]

pub fn BuiltIn.delays(self, round: Size) -> Delays {
  match self {
    :swarm => swarm_delays(round)
    :flight => flight_delays
    :ripple => ripple_delays
    :fill => fill_delays
  }
}

// Each light blinks once in a round, at a random time within this many frames of its start.
const scatter_by_round: [u8; 11] = [250, 250, 250, 180, 110, 50, 15, 0, 0, 80, 170]

// Rows of this many let the compiler use the widest vectors.
const hashes_per_row = 32

simd fn swarm_delays(round: Size) -> Delays {
  claim every delay in result { delay < 250 }

  scatter = scatter_by_round[round % scatter_by_round.size]
  seed = u64(round) *% 0x9e37_79b9_7f4a_7c15
  var delays: Delays = [0; light_count]
  for row_start in 0..light_count by hashes_per_row {
    first = min(row_start, light_count - hashes_per_row)  // The last row overlaps the one before.
    var row = [u16(0); hashes_per_row]
    for at in 0..hashes_per_row { row[at] = u16(mix(mix(seed +% u64(first + at))) >> 56) }
    for at in 0..hashes_per_row { delays[first + at] = row[at] * scatter / 256 }
  }

  delays
}

inline fn mix(hash: u64) -> u64 { (hash ^ (hash >> 29)) *% 0xbf58_476d_1ce4_e5b9 }

const middle_column = firefly.columns / 2
const lantern_row = 10
const fill_delay = 5  // from one light to the next

const flight_delays = delays_by((_, spot) => flight_delay(spot))
const ripple_delays = delays_by((_, spot) => ripple_delay(spot))
const fill_delays = delays_by((number, _) => u16(fill_delay * number))

fn delays_by(delay_of: fn(Size, Spot) -> Frames) -> Delays {
  var delays: Delays = [0; light_count]
  for number, spot in firefly.spots { delays[number] = delay_of(number, spot) }
  delays
}

fn flight_delay(spot: Spot) -> Frames {
  match spot.part {
    :head | :body => 0
    :wing => u16(4 * (spot.column - middle_column).abs())
    :lantern => u16(6 * spot.row)
  }
}

fn ripple_delay(spot: Spot) -> Frames {
  (down, across) = (spot.row - lantern_row, spot.column - middle_column)
  u16((144 * (down * down + across * across)).isqrt())
}
