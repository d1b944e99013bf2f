// How thick the ice is, and how firmly it holds a bird as it's plucked.

pub const most_plucks = 12

pub type PlucksLeft = Int where 0 <= it <= most_plucks

pub table Thickness | label: Str | plucks: PlucksLeft {
  thin              | "Thin"     | 5
  usual             | "Usual"    | 8
  thick             | "Thick"    | 12
}

// How far a bird has thawed, on one scale for any ice. It's what gives a twang its tone.
pub type Firmness = Int where 0 <= it <= 8

// The twang that leaves a bird one pluck rattles, and the one that frees it pops.
pub const rattle_firmness = 1
pub const pop_firmness = 0

pub fn Thickness.firmness(self, plucks_left: PlucksLeft) -> Firmness {
  claim if self == :usual and plucks_left <= 8 { result == plucks_left }

  // The rattle is at 1 and the pop at 0, so they're always on the last two plucks.
  claim (result == 1) == (plucks_left == 1) and (result == 0) == (plucks_left == 0)

  // The first pluck is as glassy on any ice.
  claim if plucks_left == @plucks - 1 { result == 7 }

  if plucks_left == 0 { return pop_firmness }
  if plucks_left == 1 { return rattle_firmness }
  if plucks_left >= @plucks { return 8 }

  // The plucks from the first to the rattle are spread evenly, from 7 down to 1.
  1 + (6 * (plucks_left - 1)).ceil_div(@plucks - 2)
}

pub proof fn plucking_never_firms_the_ice(
  thickness: Thickness,
  fewer: PlucksLeft,
  more: PlucksLeft,
) {
  claim if fewer <= more { thickness.firmness(fewer) <= thickness.firmness(more) }
}

pub type ThawStage = glassy | rubbery | sloshy | last_pluck | gone

pub table thaw_stage_at(firmness: Firmness) -> ThawStage {
  thickness.pop_firmness    => :gone
  thickness.rattle_firmness => :last_pluck
  2..=3                     => :sloshy
  4..=6                     => :rubbery
  else                      => :glassy
}
