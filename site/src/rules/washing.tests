import ./coat { Stage }
import ./run { Run, bring_to, on_the_left, parked_among, put_van, stand, wetted }
import ./spray { Nozzle }
import ./van { Van }
import ./vector { xy }

fn left_side_after_a_second(liquid: Liquid, stage: Stage) -> Stage {
  // The first nozzle reaches nothing, and mustn't lend its liquid to the second.
  idle = Nozzle { liquid: if liquid == :soap { :mud } else { :soap }, position: xy(5, 5), aim: 0 }

  var run = parked_among([idle, Nozzle { ..on_the_left, liquid }], [])
  bring_to(edit run, stage)
  stand(edit run, 100)
  left = run.body.stage(:left_cab_door)
  expect Panel.all.all(
    panel => run.body.stage(panel) == if panel.side == :left { left } else { stage }
  )
  left
}

test left_side_after_a_second {
  :soap, :muddy     => :soaped
  :soap, :soaped    => :soaped
  :soap, :scrubbed  => :scrubbed
  :soap, :clean     => :clean
  :water, :muddy    => :muddy
  :water, :soaped   => :muddy
  :water, :scrubbed => :clean
  :water, :clean    => :clean
  :mud, :muddy      => :muddy
  :mud, :soaped     => :muddy
  :mud, :scrubbed   => :muddy
  :mud, :clean      => :muddy
}

test "each nozzle gives a panel one dose a tick, however many of its jets land there" {
  (nozzles, ticks) = each((1, 12), (2, 6))
  var run = parked_among(List.filled(nozzles, on_the_left), [])
  stand(edit run, ticks - 1)
  expect run.body.stage(:left_sliding_door) == :muddy and run.changed.is_empty()
  stand(edit run, 1)
  expect run.body.stage(:left_sliding_door) == :soaped and run.changed == wetted(run)
  stand(edit run, 1)
  expect run.changed.is_empty()
}

test "both of the leaks in Burst Main muddy a clean van" {
  (position, panel) =
    each((xy(45.5, 12), Panel.left_sliding_door), (xy(29, 17), Panel.right_sliding_door))
  var run = Run(:burst)
  put_van(edit run, Van { position })
  bring_to(edit run, :clean)
  stand(edit run, 59)
  expect run.body.missed().is_empty()
  stand(edit run, 1)
  expect run.body.stage(panel) == :muddy and run.body.missed() == wetted(run)
}

test "a brush scrubs the panels that lean on it, and kicks the van off" {
  var run = parked_among([], [Brush { center: xy(19.8, 14.75), turning: :clockwise }])
  bring_to(edit run, :soaped)
  stand(edit run, 12)
  expect run.changed == [:right_wheel_arch, :right_sliding_door, :right_cab_door]
  expect run.rubs.size == 1 and run.body.stage(:right_cab_door) == :scrubbed

  put_van(edit run, Van { ..run.van, velocity: xy(0, 4) })
  stand(edit run, 30)
  expect run.van.velocity.y < 0.0
  put_van(edit run, Van { ..run.van, position: xy(20, 5) })
  stand(edit run, 1)
  expect run.rubs.is_empty()
}
