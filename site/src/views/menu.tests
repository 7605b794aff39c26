import test_tabs { css, role, wait }
import ../driver { drive_spotless, hold_keys, open_game, start_driving, start_driving_in }

with test_tabs

test "the best run outlasts a faster but dirtier one, and a reload" {
  set_time_limit(2m)
  tab = start_driving()
  hold_keys(tab, ["up"], 7s)
  tab.click("All bays")
  expect tab.texts(css(".bays small")) == ["3 missed in 6.34 s", "Par 30 s", "Par 40 s", "Par 40 s"]

  tab.click("Drive")
  drive_spotless(tab, :learner)
  expect tab.is_visible("New best")
  tab.click("Wash again")
  hold_keys(tab, ["up"], 7s)
  expect not tab.is_visible("New best")

  tab.reload()
  expect tab.texts(css(".bays small")).first() == "Spotless in 6.78 s"
  expect tab.count(role(:img, "3 of 3 stars")) == 1 and tab.count(role(:img, "0 of 3 stars")) == 3
}

test "a run is still inspected when the records can't be read or saved" {
  tab = start_driving()
  tab.store(:local, "records", "mud")
  tab.set_storage_full(true)
  hold_keys(tab, ["up"], 7s)
  expect tab.is_visible("You missed 3 spots")
}

test "two tabs that finish at about the same time keep each other's records" {
  set_time_limit(2m)
  tabs = [start_driving_in(:learner), start_driving_in(:backward)]
  for tab in tabs { tab.key_down("up") }
  wait(6.5s)
  for tab in tabs {
    expect tab.is_visible("Wash again") and not tab.is_visible("New best")
    tab.click("All bays")
    expect tab.texts(css(".bays small"))
      == ["3 missed in 6.34 s", "Par 30 s", "15 missed in 6.17 s", "Par 40 s"]
  }
}

test "an impossible record counts as none, and the other bays keep theirs" {
  set_time_limit(2m)
  tab = open_game()
  tab.store(
    :local,
    "records",
    `{"scores":{"learner":{"missed":-1,"ticks":634},"backward":{"missed":15,"ticks":617}}}`,
  )
  tab.reload()
  tab.set_frame_rate(10)
  wait(300ms)
  expect tab.texts(css(".bays small"))
    == ["Par 20 s", "Par 30 s", "15 missed in 6.17 s", "Par 40 s"]
  expect tab.count(role(:img, "0 of 3 stars")) == 4

  tab.click("Drive")
  hold_keys(tab, ["up"], 7s)
  expect not tab.is_visible("New best")
  tab.click("All bays")
  expect tab.texts(css(".bays small"))
    == ["3 missed in 6.34 s", "Par 30 s", "15 missed in 6.17 s", "Par 40 s"]
}

test "whatever numbers one bay's record has, the other bays keep theirs" {
  tab = open_game()
  for (missed, ticks, shown) in [
    ("0", "1", "Spotless in 0.01 s"),
    ("15", "634", "15 missed in 6.34 s"),
    ("16", "634", "Par 20 s"),
    ("0", "0", "Par 20 s"),
    ("3", "-634", "Par 20 s"),
    ("-0.5", "634", "Par 20 s"),
    ("1e30", "634", "Par 20 s"),
    ("3", "-99999999999999999999", "Par 20 s"),
  ] {
    learner = "\{\"missed\":{missed},\"ticks\":{ticks}}"
    tab.store(
      :local,
      "records",
      `{"scores":{"learner":` + learner + `,"burst":{"missed":2,"ticks":1900}}}`,
    )
    expect (learner, tab.texts(css(".bays small")))
      == (learner, [shown, "Par 30 s", "Par 40 s", "2 missed in 19.00 s"])
  }
}
