import ../rules/van { Controls }

fn effects_of(controls: Controls, ticks: Int) -> Effects {
  var run = Run(:learner), effects = Effects()
  for _ in 0..ticks {
    run.tick(controls)
    effects.follow(run)
  }

  effects
}

test "only a slide marks the floor, and old marks make way for new ones" {
  expect effects_of(Controls { pedal: 1 }, 200).marks.size == 0
  expect effects_of(Controls { pedal: 1, steering: 1, handbrake: true }, 2000).marks.size == 500
}

test "spray splashes once it's hitting the van" {
  expect effects_of(Controls { pedal: 1 }, 50).specks.is_empty()
  expect not effects_of(Controls { pedal: 1 }, 200).specks.is_empty()
}
