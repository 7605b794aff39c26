test "the stars go by what was missed, and then by the bay's par" {
  expect Score { missed: 4, ticks: 500 }.stars(Bay.learner.par) == 0
  expect Score { missed: 3, ticks: 500 }.stars(Bay.learner.par) == 1
  expect Score { missed: 0, ticks: 2001 }.stars(Bay.learner.par) == 2
  expect Score { missed: 0, ticks: 2000 }.stars(Bay.learner.par) == 3
  expect Score { missed: 0, ticks: 2001 }.stars(Bay.lopsided.par) == 3
  expect Score { missed: 0, ticks: 700 }.stars(7) == 3
  expect Score { missed: 0, ticks: 701 }.stars(7) == 2
  expect Score { missed: 0, ticks: 701 }.stars(Int.max_value()) == 3
  expect Score { missed: 0, ticks: 1 }.stars(none) == 2
}

test "each bay keeps its cleanest run, and of those the fastest" {
  var records = Records {}
  for (missed, ticks) in [(3, 600), (1, 4000), (1, 3000), (1, 3500), (2, 700)] {
    records.enter(:learner, Score { missed, ticks })
  }

  records.enter(:burst, Score { missed: 0, ticks: 100 })
  expect records.best(:learner) == Score { missed: 1, ticks: 3000 }
  expect records.best(:lopsided) is none
}

test "a tie isn't a new best" {
  expect not Score { missed: 1, ticks: 700 }.beats(Score { missed: 1, ticks: 700 })
  expect Score { missed: 1, ticks: 699 }.beats(Score { missed: 1, ticks: 700 })
}
