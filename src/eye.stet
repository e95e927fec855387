// Runs the driver on the simulated circuit, and adds up the flicker as an eye does.
import ./circuit { Condition, flow, pin_current }
import ./driver { Level, Picture, Step, dose, frame_ticks, full_dose, full_level }
import ./wiring { Light, each_pin, pin_count }

// The charge that a healthy light should get in each frame.
pub fn due_charge(level: Level) -> Int { Int(dose(level)) * pin_current }

// What has passed through each light since the eye began to look.
pub type Eye {
  // by anode and then cathode
  charges: [[Int; pin_count]; pin_count] = [[0; pin_count]; pin_count],
  pub readonly ticks: Int = 0,
}

pub fn Eye.new() -> Eye { Eye {} }

pub fn Eye.after_frame(picture: Picture, condition: Condition) -> Eye {
  var eye = Eye.new()
  eye.watch_frame(picture, condition)
  eye
}

pub fn Eye.charge(self, light: Light) -> Int { @charges[light.anode][light.cathode] }

// Scans one frame of the picture on a brooch that's in this condition.
pub fn Eye.watch_frame(edit self, picture: Picture, condition: Condition) {
  claim never allocates
  tested claim @ticks == old @ticks + frame_ticks

  frame_end = @ticks + frame_ticks
  for high in 0..pin_count {
    for step in picture.slot(high) { @watch_step(step, condition) }
  }

  @ticks = max(@ticks, frame_end)  // The driver rests until the next frame is due.
}

fn Eye.watch_step(edit self, step: Step, condition: Condition) {
  current = flow(condition, step.drive)
  charge = current.share() * step.ticks
  match current {
    :direct(anodes, cathodes) => each_pin(anodes, anode => {
      each_pin(cathodes, cathode => @charges[anode][cathode] += charge)
    })
    :detour(around, via) => each_pin(via, pin => {
      @charges[around.anode][pin] += charge
      @charges[pin][around.cathode] += charge
    })
  }

  @ticks += step.ticks
}

// How bright the light looks, on the scale of levels. Only a light that got nothing is at 0, and
// one that gets a broken neighbor's current can be above the full level.
pub fn Eye.brightness(self, light: Light) -> Int {
  charge = @charge(light)
  if charge == 0 { return 0 }
  fraction = F64(charge) / F64(@ticks) * F64(frame_ticks) / F64(full_dose * pin_current)
  level = (fraction.sqrt() * F64(full_level)).round().to_int() else panic("no time has passed")
  max(level, 1)
}
