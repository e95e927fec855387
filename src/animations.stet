// Each animation is a function from a frame's number to a picture.
import ./driver { Level, Picture, full_level }
import ./firefly { Spot }

pub type Animation =
  | swarm   // the lights flash at random, and slowly fall into step
  | flight  // the wings beat and the lantern pulses
  | ripple  // rings spread from the lantern
  | fill    // the lights come on one by one, and none dims as its slot fills

pub fn Animation.picture(self, frame: Size) -> Picture {
  claim never allocates

  match self {
    :swarm => paint((index, _) => swarm(frame, index))
    :flight => paint((_, spot) => flight(frame, spot))
    :ripple => paint((_, spot) => ripple(frame, spot))
    :fill => paint((index, _) => fill(frame, index))
  }
}

inline fn paint(level_of: fn(Size, Spot) -> Level) -> Picture {
  var picture = Picture.dark()
  for index, spot in firefly.spots { picture.set(spot.light, level_of(index, spot)) }
  picture
}

// A flash that began this many frames ago. It rises and then fades, over these numbers of frames.
inline fn flash(age: Int, rise: Int, fade: Int) -> Level {
  if age < 0 or age >= rise + fade { return 0 }
  u8(if age < rise { full_level * age / rise } else { full_level * (rise + fade - age) / fade })
}

const round_frames = 250

// Each light flashes once in a round, at a random time within this many frames of its start.
const scatter_by_round = [250, 250, 250, 180, 110, 50, 15, 0, 0, 80, 170]

fn swarm(frame: Size, index: Size) -> Level {
  round = frame / round_frames
  age = frame % round_frames

  // A late flash runs on into the next round.
  lingering = if round == 0 {
    0
  } else {
    flash(age + round_frames - delay(round - 1, index), 12, 60)
  }

  max(lingering, flash(age - delay(round, index), 12, 60))
}

fn delay(round: Size, index: Size) -> Int {
  var hash = (u64(round) *% 0x9e37_79b9_7f4a_7c15) +% u64(index)
  for _ in 0..2 { hash = (hash ^ (hash >> 29)) *% 0xbf58_476d_1ce4_e5b9 }
  Int(hash >> 56) * scatter_by_round[round % scatter_by_round.size] / 256
}

const middle_column = firefly.columns / 2
const lantern_row = 10

fn flight(frame: Size, spot: Spot) -> Level {
  match spot.part {
    :head | :body => 50
    :wing => flash((frame - 4 * (spot.column - middle_column).abs()).floor_mod(60), 8, 30)
    :lantern => max(30, flash((frame - 6 * spot.row).floor_mod(240), 50, 150))
  }
}

fn ripple(frame: Size, spot: Spot) -> Level {
  (down, across) = (spot.row - lantern_row, spot.column - middle_column)
  frames_from_lantern = (144 * (down * down + across * across)).isqrt()
  flash((frame - frames_from_lantern).floor_mod(110), 10, 45)
}

// Another light comes on every 5 frames, and the full brooch is held for a second.
fn fill(frame: Size, index: Size) -> Level {
  if frame % (5 * firefly.spots.size + 100) >= 5 * index { 200 } else { 0 }
}
