import ../rules/helpers { pass, pluck }
import ../rules/pulse { Tempo }
import ./daylight { daylight_of }

const laptop = Stage { width: 1280.0, height: 800.0 }

// Bird 2 is plucked on eight eighth notes, and so is free at 2.4 s.
fn after_one_leaves() -> Lake {
  var lake = Lake()
  pluck(edit lake, 2, times: 8, held_ms: 300)
  lake
}

test "a bird swings from the side that it was pulled to, and comes to rest" {
  side = each(-1.0, 1.0)
  var lake = Lake()
  _ = lake.grab(4, :pointer(1))
  lake.pull(:pointer(1), side)
  expect pose_of(lake, 4, laptop).bend == side and pose_of(lake, 5, laptop).bend == 0.0

  _ = lake.release(:pointer(1))
  expect pose_of(lake, 4, laptop).bend.is_near(side, 0.001)
  pass(edit lake, 70)
  expect pose_of(lake, 4, laptop).bend * side < -0.5
  pass(edit lake, 5000)
  expect pose_of(lake, 4, laptop).bend.abs() < 0.001
}

test "a free bird walks to the bank, and its beak opens just when it honks" {
  var lake = after_one_leaves()
  expect pose_of(lake, 2, laptop).spot == laptop.ice_spot(2)
  pass(edit lake, 3000)
  expect pose_of(lake, 2, laptop).spot == laptop.bank_spot(2)

  var open = List<Int>()
  for step in 36..80 {
    if pose_of(lake, 2, laptop).beak > 0.0 { open.push(step) }
    pass(edit lake, 150)
  }

  expect open == [50, 52, 54, 56, 58, 60, 62, 64]
}

test "a bird that's called back turns where it is, and is home when the ice closes" {
  var lake = after_one_leaves()
  pass(edit lake, each(100, 1500, 9000))
  turned_at = pose_of(lake, 2, laptop).spot
  lake.call_night()
  var ahead = copy lake
  closing = ahead.advance(4500, :when_called)[2]
  expect pose_of(lake, 2, laptop).spot == turned_at

  pass(edit lake, closing.time - lake.now)
  expect pose_of(lake, 2, laptop).spot == laptop.ice_spot(2)
}

test "at any tempo, the walk takes five beats, and the pop isn't hurried" {
  (tempo, walk_ms) = each((60, 5000), (160, 1875))
  var lake = Lake(tempo: tempo)
  pluck(edit lake, 2, times: 8)
  pass(edit lake, 320)
  expect distance_walked(lake, 2) == 0.0
  pass(edit lake, walk_ms - 321)
  expect 0.999 < distance_walked(lake, 2) < 1.0
  pass(edit lake, 1)
  expect distance_walked(lake, 2) == 1.0
}

test "the picture never jumps as the tempo changes" (first: Tempo, others: List<Tempo>) {
  tempos = [first] + others
  var lake = Lake()
  for place in 0..11 { pluck(edit lake, place, times: 8) }
  _ = lake.grab(11, :key("]"))

  // The changes come while a bird is held, as it rings and walks, at sunrise and at dusk.
  for frame in 0..400 {
    if frame == 20 { _ = lake.release(:key("]")) }
    if frame == 30 { pluck(edit lake, 11, times: 8) }
    if frame == 190 { lake.call_night() }
    before = copy lake
    if frame % 7 == 0 {
      lake.set_tempo(tempos[frame / 7 % tempos.size])
      expect pose_of(lake, 11, laptop) == pose_of(before, 11, laptop)
    }

    // The fastest walk is from dusk's start to the first bird's freezing, 1.7 s later.
    pass(edit lake, 40)
    for place in [0, 11] {
      expect (distance_walked(lake, place) - distance_walked(before, place)).abs() < 0.03
    }

    expect (daylight_of(lake) - daylight_of(before)).abs() < 0.02
  }

  expect lake.night.is_untouched()
}
