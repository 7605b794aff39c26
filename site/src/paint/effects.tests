import test_tabs { TestColor, wait }
import ../driver { color_on_floor, drive, hold_keys, replay, start_driving }
import ../rules/demo
import ../rules/van { Controls }

fn effects_of(controls: Controls, ticks: Int) -> Effects {
  var run = Run(:learner), effects = Effects()
  for _ in 0..ticks {
    run.tick(controls)
    effects.follow(run)
  }

  effects
}

test "only a slide marks the floor, and old marks make way for new ones" {
  expect effects_of(Controls { pedal: 1 }, 200).marks.size == 0
  expect effects_of(Controls { pedal: 1, steering: 1, handbrake: true }, 2000).marks.size == 500
}

test "spray splashes once it's hitting the van" {
  expect effects_of(Controls { pedal: 1 }, 50).specks.is_empty()
  expect not effects_of(Controls { pedal: 1 }, 200).specks.is_empty()
}

test "a pirouette leaves dark marks on the canvas, where the rear tires slid" with test_tabs {
  set_time_limit(2m)
  (pirouette, away) = ("EEEEEEE", "wwwww")
  var run = Run(:learner), slid_over = List<Vector>()
  for tick in 1..=pirouette.size * demo.ticks_a_move {
    run.tick(demo.controls_for('E'))
    if tick % 40 != 0 { continue }
    for side in [-1.1, 1.1] { slid_over.push(run.van.pose().to_world(xy(-1.6, side))) }
  }

  // The van drives off them, and no tire has been near the last spot.
  end = replay(:learner, pirouette + away).van.position
  expect slid_over.all(point => (point - end).length() > 3.5)
  spots = slid_over + [xy(4, 18)]

  tab = start_driving()
  drive(tab, pirouette + away)
  marked = spots.map(point => color_on_floor(tab, point.x, point.y).b)

  // A van that drives straight off leaves the same floor bare.
  tab.press("r")
  drive(tab, "wwwwww")
  for index, point in slid_over {
    expect marked[index] < color_on_floor(tab, point.x, point.y).b - 10
  }

  expect marked.last() == color_on_floor(tab, 4, 18).b
}

test "driving into the soap shows suds flying off the van" with test_tabs {
  set_time_limit(2m)
  van = replay(:learner, "wwwwww").van
  flying = effects_of(Controls { pedal: 1 }, 180).specks.filter(speck => {
    speck.age < 20 and (speck.position.y - van.position.y).abs() > 1.5
  })

  // Some are thrown by the jets, and some by a panel that has just been soaped.
  expect flying.any(speck => speck.size < 0.1) and flying.any(speck => speck.size > 0.1)

  tab = start_driving()
  hold_keys(tab, ["up"], 1.8s)
  tab.press("p")

  // In a window this large, each speck fills a whole pixel.
  tab.resize(2400, 1400)
  wait(200ms)
  for speck in flying {
    expect color_on_floor(tab, speck.position.x, speck.position.y)
      == TestColor { r: 255, g: 143, b: 208, a: 255 }
  }
}
