import ./plan { empty_plan, place, plan_of, with_piece }
import ./score { Score }

fn best_after(runs: [(Int, Int)]) -> (Int, Int)? {
  var trials = Trials()
  for (missed, ticks) in runs { trials.enter(empty_plan, Score { missed, ticks }) }
  trials.best_in(empty_plan).map(best => (best.missed, best.ticks))
}

test best_after {
  []                             => none
  [(3, 634), (0, 678), (3, 634)] => (0, 678)
  [(0, 901), (0, 678), (0, 850)] => (0, 678)
  [(15, 1), (14, 9000)]          => (14, 9000)
}

test "each layout has its own best, whatever order its pieces are in and its walls are drawn" {
  (spotless, botched) = (Score { missed: 0, ticks: 678 }, Score { missed: 9, ticks: 631 })
  learner = plan_of(:learner)
  var trials = Trials()
  trials.enter(learner, spotless)
  trials.enter(with_piece(learner, :wall(place(8, 8), place(18, 8))), botched)

  expect trials.best_in(Plan { ..learner, pieces: learner.pieces.reversed() }) == spotless
  expect trials.best_in(with_piece(learner, :wall(place(18, 8), place(8, 8)))) == botched
  expect trials.best_in(with_piece(learner, :wall(place(8, 8), place(18.5, 8)))) is none
  expect trials.best_in(Plan { ..learner, door: 25 }) is none
  expect trials.best_in(Plan { ..learner, start: place(4, 12.5) }) is none
}
