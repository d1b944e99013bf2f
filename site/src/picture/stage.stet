// Where everything stands in a window of a given size, in CSS pixels.
import ../rules/scale { Place, flock_size }

pub data Point { x: F64 = 0.0, y: F64 = 0.0 }
pub Point is vector

pub fn Point.new(x: F64, y: F64) -> Point { Point { x, y } }

pub data Area { left: F64, top: F64, width: F64, height: F64 }

// Where a bird's foot is, and how tall the bird looks there.
pub data Spot { x: F64 = 0.0, y: F64 = 0.0, size: F64 = 0.0 }
pub Spot is vector

// How a bird's marks are set out. `height` is one mark's, and `gap` is the space between two.
pub data MarkGrid { columns: Int, gap: F64, height: F64 }

pub const mark_width = 4.0

// Neighbours' marks are at least twice as far apart as a bird's own.
const mark_clearance = 6.0

pub data Stage { width: F64, height: F64 }

// Twelve birds in a row would be too thin for a finger on an upright phone, so there they make two.
pub fn Stage.has_two_rows(self) -> Bool { @width < 0.9 * @height }

fn Stage.columns(self) -> Int {
  if @has_two_rows() { flock_size / 2 } else { flock_size }
}

pub fn Stage.column_width(self) -> F64 { min(0.94 * @width / F64(@columns()), 0.17 * @height) }

pub fn Stage.shore(self) -> F64 {
  @height * (if @has_two_rows() { 0.37 } else { 0.46 })
}

// The room that a bird's label needs below its foot.
fn Stage.label_height(self) -> F64 { (0.09 * @height).clamp(44.0, 80.0) }

// The room for the caption at the foot of the window. In a narrow one it may take two lines.
fn Stage.caption_height(self) -> F64 {
  (0.07 * @height).clamp(if @width < 440.0 { 38.0 } else { 30.0 }, 70.0)
}

// Like rulers, the longer birds have the lower notes.
pub fn Stage.ice_spot(self, place: Place) -> Spot {
  bottom = @height - @caption_height()
  row_height = (bottom - @shore()) / F64(flock_size / @columns())
  tallest = (0.95 * row_height - @label_height()).clamp(0.0, 2.9 * @column_width())
  Spot {
    x: @width / 2.0 + (F64(place % @columns()) - F64(@columns() - 1) / 2.0) * @column_width(),
    y: bottom - @label_height() - F64(place / @columns()) * row_height,
    size: tallest * (1.0 - 0.022 * F64(place)),
  }
}

// The marks go in as few rows as will fit under a bird. Over eight in a row are hard to count.
pub fn Stage.mark_grid(self, count: Int) -> MarkGrid {
  room = @column_width() - mark_clearance
  gap = (0.0025 * @width).clamp(1.0, 3.0)
  if count <= min(8, marks_across(room, gap)) {
    return MarkGrid { columns: count, gap, height: 7.0 }
  }

  stacked_gap = max(gap, 2.0)
  rows = max(2, count.ceil_div(marks_across(room, stacked_gap)))
  height = if rows == 2 { 5.0 } else { 4.0 }
  MarkGrid { columns: count.ceil_div(rows), gap: stacked_gap, height }
}

// There's always one, however small the window.
fn marks_across(room: F64, gap: F64) -> Int {
  max(1, ((room + gap) / (mark_width + gap)).floor().to_int_clamped())
}

// How far a bird's head can move either way, and still be clear of a neighbour's that does the
// same.
pub fn Stage.leeway(self, place: Place) -> F64 {
  // A head is at its widest as it flops back.
  head_width = 3.0 + 0.21 * @ice_spot(place).size
  (@column_width() - head_width) / 2.0
}

pub fn Stage.bank_spot(self, place: Place) -> Spot {
  spacing = min(0.076 * @width, 0.8 * @column_width())
  Spot {
    x: @width / 2.0 + (F64(place) - F64(flock_size - 1) / 2.0) * spacing,
    y: @shore() - 0.008 * @height,
    size: min(0.125 * @height, 2.3 * spacing) * (1.0 - 0.018 * F64(place)),
  }
}

// The part of the sky that the stars and their names have, between the title and the risen sun.
pub fn Stage.star_chart(self) -> Area {
  top = max(48.0, 0.074 * @height)
  margin = (if @has_two_rows() { 0.04 } else { 0.07 }) * @width
  Area {
    left: margin,
    top,
    width: @width - 2.0 * margin,
    height: max(48.0, @shore() - 0.205 * @height - top),
  }
}

// The part of the window in which a pointer takes hold of this bird. It includes the label.
pub fn Stage.reach(self, place: Place) -> Area {
  spot = @ice_spot(place)
  Area {
    left: spot.x - @column_width() / 2.0,
    top: spot.y - 1.03 * spot.size,
    width: @column_width(),
    height: 1.03 * spot.size + @label_height(),
  }
}
