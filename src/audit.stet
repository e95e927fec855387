// Scans an animation as fast as it can, and compares what each light got with what it was due.
import ./animations { Animation }
import ./circuit { Condition }
import ./eye { Eye, due_charge }
import ./wiring { all_lights }

// Each light counts once for each frame.
pub data Tally {
  exact: Int = 0,    // requested, and got just its due
  uneven: Int = 0,   // requested, and was too bright or too dim
  missing: Int = 0,  // requested, and stayed dark
  ghosts: Int = 0,   // glowed without being requested
}

pub fn scan(animation: Animation, frames: Size, condition: Condition) -> Tally {
  claim never allocates

  var tally = Tally {}
  for frame in 0..frames {
    picture = animation.picture(frame)
    seen = Eye.after_frame(picture, condition)
    for light in all_lights {
      tally.count(due_charge(picture.level(light)), seen.charge(light))
    }
  }

  tally
}

fn Tally.count(edit self, due: Int, received: Int) {
  match (due > 0, received > 0) {
    (false, false) => {}
    (false, true) => @ghosts += 1
    (true, false) => @missing += 1
    (true, true) => if received == due { @exact += 1 } else { @uneven += 1 }
  }
}

pub fn Tally.report(self) -> Text {
  """
    Counting each light once in each frame:
      lit exactly as requested: {@exact.with_commas()}
      too bright or too dim: {@uneven.with_commas()}
      requested but dark: {@missing.with_commas()}
      ghost glows: {@ghosts.with_commas()}
    """
}
