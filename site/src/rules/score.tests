test "the stars go by what was missed, and then by the bay's par" {
  expect Score { missed: 4, ticks: 500 }.stars(:learner) == 0
  expect Score { missed: 3, ticks: 500 }.stars(:learner) == 1
  expect Score { missed: 0, ticks: 2001 }.stars(:learner) == 2
  expect Score { missed: 0, ticks: 2000 }.stars(:learner) == 3
  expect Score { missed: 0, ticks: 2001 }.stars(:lopsided) == 3
}
