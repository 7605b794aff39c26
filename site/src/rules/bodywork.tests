fn soak(edit body: Bodywork, panel: Panel, treatments: [Treatment]) {
  for treatment in treatments {
    for _ in 0..60 { body.treat(panel, treatment) }
  }
}

test "a new van fails on every panel" {
  expect Bodywork().missed().size == 15 and Bodywork().clean_count() == 0
}

test "muddy, soaped and scrubbed panels are all missed, and clean ones aren't" {
  var body = Bodywork()
  for panel in Panel.all {
    match panel {
      :right_tail => soak(edit body, panel, [:scrub, :rinse])
      :grille => soak(edit body, panel, [:soap])
      :right_back_door => soak(edit body, panel, [:soap, :scrub])
      else => soak(edit body, panel, [:soap, :scrub, :rinse])
    }
  }

  expect body.missed() == [:right_tail, :grille, :right_back_door]
  expect body.clean_count() == 12
}
