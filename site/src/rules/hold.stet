// A hand on a bird, and how far it has bent it.
import ./flamingo { Strength }

// A key is named by its position on the keyboard, and a pointer by the browser's number for it.
pub type Hand = key(code: Text) | pointer(id: Int) | screen_reader

// `pull` is how far a pointer has dragged, where 1 is a full bend and a negative pull is backward.
pub data Hold { hand: Hand, since: Int, pull: F64 = 0.0 }

const full_bend_ms = 700.0

// From -1, which is fully back, to 1. A key bends further the longer it's held, and a pointer
// mostly by being dragged.
pub fn Hold.bend(self, now: Int) -> F64 {
  slack = 1.0 - (F64(now - @since) / full_bend_ms).clamp(0.0, 1.0)
  drawn = 1.0 - slack * slack
  match @hand {
    :key(_) | :screen_reader => -drawn
    :pointer(_) => (@pull - 0.3 * drawn).clamp(-1.0, 1.0)
  }
}

pub fn Hold.strength(self, now: Int) -> Strength {
  (100.0 * @bend(now).abs()).round().to_int_clamped(0, 100)
}
