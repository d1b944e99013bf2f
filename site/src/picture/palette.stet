// The scenery's colors, from the dead of night to morning.
import ./paint { Color }

pub data Palette {
  zenith: Color,
  sky: Color,
  horizon: Color,
  hills: Color,
  bank: Color,
  far_ice: Color,
  near_ice: Color,
}

// `daylight` is from 0 to 1. Each color is given for night, first light, sunrise and morning.
pub fn Palette.at(daylight: F64) -> Palette {
  Palette {
    zenith: blend([0x05061a, 0x0c1038, 0x252a6b, 0x2f56a0], daylight),
    sky: blend([0x0e1033, 0x2a215c, 0x87478c, 0x9a84bd], daylight),
    horizon: blend([0x2c2153, 0x94487c, 0xff8f66, 0xffd596], daylight),
    hills: blend([0x0b0c26, 0x19153f, 0x35215a, 0x453a78], daylight),
    bank: blend([0x060716, 0x0d0c26, 0x1f153c, 0x2a2552], daylight),
    far_ice: blend([0x1a2050, 0x413574, 0xb9648a, 0xeaa9a0], daylight),
    near_ice: blend([0x0a1230, 0x101a42, 0x22225a, 0x2c4682], daylight),
  }
}

fn blend(stops: [Int], share: F64) -> Color {
  position = share * F64(stops.size - 1)
  earlier = position.floor().to_int_clamped(0, stops.size - 2)
  Color(stops[earlier]).toward(Color(stops[earlier + 1]), position - F64(earlier))
}

expect Palette.at(0.0).zenith == Color(0x05061a)
expect Palette.at(1.0).zenith == Color(0x2f56a0)
expect blend([0x000000, 0x204060, 0xffffff], 0.25) == Color(0x102030)
