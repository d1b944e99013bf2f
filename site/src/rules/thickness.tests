test "on any ice, a bird goes from glassy to rubbery to sloshy, and then has one pluck left" {
  (thickness, glassy, rubbery, sloshy) =
    each((Thickness.thin, 2, 1, 1), (Thickness.usual, 2, 3, 2), (Thickness.thick, 3, 5, 3))
  seen = List.filled_by(
    thickness.plucks + 1,
    played => thaw_stage_at(thickness.firmness(thickness.plucks - played)),
  )

  expect seen
    == List.filled(glassy, ThawStage.glassy)
      + List.filled(rubbery, ThawStage.rubbery)
      + List.filled(sloshy, ThawStage.sloshy)
      + [ThawStage.last_pluck, ThawStage.gone]
}
