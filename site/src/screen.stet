// The window's size, kept up to date.
import ./picture/stage { Stage }

pub var stage = measure()

fn measure() -> Stage {
  (width, height) = Window.size()
  Stage { width: F64(max(width, 1)), height: F64(max(height, 1)) }
}

task follow_window {
  loop {
    await Window.wait_for(["resize"])
    @stage = measure()
  }
}
