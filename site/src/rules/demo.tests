import ./plan { plan_of }
import ./run { Run }

test "every bay can be washed spotless, well within its par" {
  bay = each(Bay.all)
  var run = Run(bay)
  for tick in 0..bay.par * 60 { run.tick(controls_at(bay, tick)) }
  expect run.is_over() and run.body.missed().is_empty()
}

fn time_of(bay: Bay) -> Int {
  var run = Run(bay)
  for tick in 0..bay.par * 60 { run.tick(controls_at(bay, tick)) }
  run.ticks
}

test "the demos keep their times" { expect Bay.all.map(time_of) == [678, 1376, 2086, 1785] }

test "a copy of a bay is washed spotless by its demo's moves, in the same time" {
  bay = each(Bay.all)
  var run = Run.in_design(plan_of(bay))
  for tick in 0..bay.par * 60 { run.tick(controls_at(bay, tick)) }
  expect run.is_over() and run.body.missed().is_empty() and run.ticks == time_of(bay)
}
