import ../rules/lake { Lake }
import ./motion { pose_of }
import ./stage { Stage }

// The furthest left and right that a bird's head and bill go, as it's pulled either way and let go.
fn head_span(stage: Stage, place: Place) -> (F64, F64) {
  var lake = Lake()
  var xs = List<F64>()
  for pull in [-0.5, 0.5, -2.0, 2.0, -2.0, 2.0, -2.0] {
    _ = lake.grab(place, :pointer(1))
    lake.pull(:pointer(1), pull)
    for frame in 0..30 {
      if frame == 1 { _ = lake.release(:pointer(1)) }
      pose = pose_of(lake, place, stage)
      for point in located(pose, head + upper_bill) {
        xs.extend([point.x - tube_width(pose), point.x + tube_width(pose)])
      }

      _ = lake.advance(16, :when_called)
    }
  }

  (xs.min() else panic("it has points"), xs.max() else panic("it has points"))
}

test "on any usual screen, however two neighbours bend and swing, their heads never meet" {
  (width, height) = each((320, 568), (390, 800), (667, 375), (768, 1024), (1280, 800), (3440, 1440))
  stage = Stage { width: F64(width), height: F64(height) }
  spans = List.filled_by(12, place => head_span(stage, place))
  for place in 1..12 {
    is_same_row = stage.ice_spot(place - 1).y == stage.ice_spot(place).y
    expect not is_same_row or spans[place - 1].1 < spans[place].0

    // A head still swings through most of its own column.
    expect spans[place].1 - spans[place].0 > 0.7 * stage.column_width()
  }
}
