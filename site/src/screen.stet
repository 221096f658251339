// Chooses the shape of the pit that suits the window.
import ./stage { Stage }

pub var shape = fitting_stage()

fn fitting_stage() -> Stage {
  (width, height) = Window.size()
  if width < height { :tall } else { :wide }
}

task follow_window {
  loop {
    await Window.wait_for(["resize"])
    @shape = fitting_stage()
  }
}
