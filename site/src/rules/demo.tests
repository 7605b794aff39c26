import ./run { Run }

test "every bay can be washed spotless, well within its par" {
  bay = each(Bay.all)
  var run = Run(bay)
  for tick in 0..bay.par * 60 { run.tick(controls_at(bay, tick)) }
  expect run.is_over() and run.body.missed().is_empty()
}

fn time_of(bay: Bay) -> Int {
  var run = Run(bay)
  for tick in 0..bay.par * 60 { run.tick(controls_at(bay, tick)) }
  run.ticks
}

test "the demos keep their times" { expect Bay.all.map(time_of) == [678, 1376, 2086, 1785] }
