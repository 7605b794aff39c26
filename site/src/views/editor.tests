import test_tabs { BrowserTab, css, role, wait }
import ../driver { choose, chosen, fill, hold_keys, listed, open_game, open_mine, open_with }
import ../driver { press_each, press_floor, problem, saved_plans, saved_text, tab_to, tint_at }
import ../driver { twelve_bays, washed }
import ../rules/plan { Piece, Plan, empty_plan, place, plan_of, with_piece }
import ../rules/vector { xy }

with test_tabs

test "a new bay is an empty hall or a copy of the chosen one, and is a draft" {
  tab = open_mine()
  for (source, button, name) in [
    ("Burst Main", "New", "A"), ("Lopsided", "Copy", "B"), ("Mine", "Copy", "Mine"),
  ] {
    choose(tab, source)
    tab.click(button)
    tab.type("Name", name)
    tab.click("Save")
    expect chosen(tab) == [name]
  }

  expect listed(tab)
    == ["Mine, {washed}", "A, 0 stars: Draft", "B, 0 stars: Draft", "Mine, 0 stars: Draft"]
  expect saved_plans(tab)[1..] == [empty_plan, plan_of(:lopsided), plan_of(:learner)]
  choose(tab, "Learner Lane")
  expect tab.texts(css(".mine-bar button")) == ["New", "Copy"]
}

test "a record outlasts a new name, a move that's undone and a cancel, but not a new layout" {
  set_time_limit(2m)
  tab = open_mine()
  tab.click("Edit")
  tab.type("Name", "learner")
  tab.click("Save")
  expect listed(tab) == ["learner, {washed}"] and tab.texts(css(".bays small"))[0] == "Par 20 s"

  tab.click("Edit")
  tab.type("Selected", "Brush 5")
  tab.press_in("The hall", "right")
  expect tab.value("X") == "27.5"
  tab.press("left")
  tab.click("Save")
  expect listed(tab) == ["learner, {washed}"]

  before = tab.stored(:local, "bays")
  for button in ["Cancel", "Save"] {
    tab.click("Edit")
    tab.click("Add pillar")
    fill(tab, [("X", "4"), ("Y", "3")])
    tab.click(button)
    expect tab.stored(:local, "bays") == before
  }

  expect tab.has_text(css("dialog"), "This clears the bay’s record and par.")
  tab.click("Keep editing")
  expect tab.stored(:local, "bays") == before and tab.value("X") == "4"
  wait(1s)
  tab.click("Save")
  tab.click("Save and clear")
  expect listed(tab) == ["learner, 0 stars: Draft"]
  expect saved_plans(tab) == [with_piece(plan_of(:learner), :pillar(place(4, 3), 20))]
}

test "a bay is deleted only after a yes, and a new one of its name has no record" {
  tab = open_mine()
  tab.click("Delete")
  tab.click("Cancel")
  expect listed(tab) == ["Mine, {washed}"]
  wait(1s)
  tab.click("Delete")
  tab.click("Delete it")
  expect listed(tab).is_empty() and chosen(tab) == ["Learner Lane"]
  tab.click("Copy")
  tab.type("Name", "Mine")
  tab.click("Save")
  expect listed(tab) == ["Mine, 0 stars: Draft"]
}

test "the editor shows a spray stopping at a wall, and none from a buried mouth" {
  tab = open_game()
  tab.click("Copy")
  wait(200ms)
  (near, far) = (xy(13.4, 7.3), xy(13.4, 9))
  expect tint_at(tab, near) == "soap" and tint_at(tab, far) == "soap"
  tab.click("Add wall")
  fill(tab, [("X", "8"), ("Y", "8"), ("End X", "18"), ("End Y", "8")])
  wait(200ms)
  expect tint_at(tab, near) == "soap" and tint_at(tab, far) == "dry"

  tab.click("Remove")
  tab.click("Add pillar")
  fill(tab, [("X", "13"), ("Y", "6")])
  wait(200ms)
  expect tint_at(tab, xy(13.4, 7.6)) == "dry" and tint_at(tab, far) == "dry"
  expect tint_at(tab, xy(13.4, 15)) == "soap"
}

// Where the middle of each red mark is, to the nearest half meter. Like `color_on_floor`, this has
// its own copy of the camera's numbers.
fn marks(tab: BrowserTab) -> List<plan.Place> {
  if tab.count(css(".at-fault")) == 0 { return [] }
  board = tab.bounding_box(css("canvas"))
  scale = min(board.width / 57.0, board.height / 26.0)
  tab.bounding_boxes(css(".at-fault")).map(
    box => place(
      27.5 + (box.x + box.width / 2.0 - board.x - board.width / 2.0) / scale,
      12.0 + (box.y + box.height / 2.0 - board.y - board.height / 2.0) / scale,
    )
  )
}

test "Save is refused with the reason, and the piece at fault is marked and selected" {
  set_time_limit(2m)
  tab = open_game()
  tab.click("New")
  tab.type("Name", "Tight")
  touching = "is touching the van or under it."
  cases: List<(Str, List<(Str, Str)>, F64, Text)> = [
    ("pillar", [("X", "4"), ("Y", "12"), ("Radius", "0.5")], 4.0, "Pillar 1 {touching}"),
    ("wall", [("X", "4"), ("Y", "5"), ("End X", "4"), ("End Y", "19")], 4.0, "Wall 1 {touching}"),
    ("wall", [("X", "29")], 29.0, "Wall 1 needs its ends at least 1 m apart."),
    ("brush", [("X", "8.5"), ("Y", "12")], 8.5, "Brush 1 {touching}"),
  ]

  for index, (kind, fields, x, why) in cases {
    if index > 0 { tab.click("Remove") }
    tab.click("Add {kind}")
    fill(tab, fields)
    tab.type("Selected", "The door")
    tab.click("Save")
    expect problem(tab) == "Can’t save. {why}" and marks(tab) == [place(x, 12)]
    expect tab.value("X") == fields[0].1 and saved_plans(tab).is_empty()
  }

  fill(tab, [("X", "9")])
  expect problem(tab) == "" and marks(tab).is_empty()
  tab.click("Save")
  expect saved_plans(tab) == [with_piece(empty_plan, :brush(place(9, 12), :clockwise, 40))]
}

test "the van must start inside the hall, and the bay needs a name" {
  tab = open_game()
  tab.click("New")
  for x in ["2.5", "51"] {
    fill(tab, [("X", x)])
    tab.click("Save")
    expect problem(tab)
      == "Can’t save. The van must start wholly inside the hall, clear of its walls."
    expect marks(tab).size == 1
  }

  fill(tab, [("X", "3.5")])
  for name in ["", "   ", "Twenty-five characters..."] {
    tab.type("Name", name)
    tab.click("Save")
    expect problem(tab) == "Can’t save. Give it a name of 1 to 24 characters."
    expect tab.is_focused("Name") and saved_plans(tab).is_empty()
  }

  tab.type("Name", " Twenty-four characters.. ")
  tab.click("Save")
  expect chosen(tab) == ["Twenty-four characters.."]
  expect saved_plans(tab) == [Plan { ..empty_plan, start: place(3.5, 12) }]
}

test "a typed number becomes the nearest that's allowed" {
  tab = open_game()
  tab.click("New")
  tab.click("Add nozzle")
  for (label, typed, shown) in [
    ("Reach", "4.05", "4.05"), ("Reach", "15", "14"), ("Reach", "99", "14"), ("Reach", "", "14"),
    ("Aim", "-90", "270"), ("Spread", "44.4", "44"), ("X", "30.4", "30.5"),
  ] {
    fill(tab, [(label, typed)])
    expect (typed, tab.value(label)) == (typed, shown)
  }

  tab.type("Y slider", "7.5")
  expect tab.value("Y") == "7.5"
  tab.click("Mud")
  tab.type("Name", "Odd")
  tab.click("Save")
  expect saved_plans(tab)[0].pieces == [Piece.nozzle(place(30.5, 7.5), :mud, 270, 44, 280)]
}

test "a 25th piece and a 13th bay can't be added" {
  set_time_limit(2m)
  tab = open_with(twelve_bays()[1..])
  tab.click("Copy")
  for _ in 6..24 { tab.press_in("Add pillar", "enter") }
  expect ["nozzle", "brush", "pillar", "wall"].all(kind => tab.is_disabled("Add {kind}"))
  tab.type("Name", "Crowded")

  // Another tab takes the last place, and then gives it up.
  tab.store(:local, "bays", saved_text(twelve_bays()))
  tab.click("Save")
  expect problem(tab) == "Can’t save. My bays is full. It holds 12." and saved_plans(tab).size == 12
  tab.store(:local, "bays", saved_text(twelve_bays()[1..]))
  tab.click("Save")
  expect saved_plans(tab)[11].pieces.size == 24
    and tab.is_disabled("New")
    and tab.is_disabled("Copy")
}

test "a run that ends after another tab has moved its brush gets a report, and no record" {
  set_time_limit(2m)
  driver = open_mine()
  driver.click("Drive")
  hold_keys(driver, ["up"], 1s)
  builder = open_game()
  choose(builder, "Mine")
  builder.click("Edit")
  builder.type("Selected", "Brush 5")
  builder.press_in("The hall", "up")
  builder.click("Save")
  builder.click("Save and clear")
  hold_keys(driver, ["up"], 7s)
  expect driver.is_visible("You missed 3 spots") and driver.is_visible(css(".unrecorded"))
  driver.click("All bays")
  for tab in [driver, builder] { expect listed(tab) == ["Mine, 0 stars: Draft"] }
}

test "two tabs that are editing at once keep each other's bays" {
  tabs = [open_mine(), open_game()]
  tabs[0].click("Edit")
  tabs[1].click("New")
  for index, tab in tabs { tab.type("Name", "Tab {index}") }
  for tab in tabs.reversed() { tab.click("Save") }
  for tab in tabs {
    expect listed(tab) == ["Tab 0, {washed}", "Tab 1, 0 stars: Draft"]
  }
}

test "a bay that the browser can't store can still be driven, and the page says so" {
  tab = open_game()
  tab.click("New")
  tab.type("Name", "Mine")
  tab.set_storage_full(true)
  tab.click("Save")
  expect chosen(tab) == ["Mine"] and tab.has_text(role(:alert), "couldn't be saved")
}

test "a key that's held neither adds a second piece nor deletes a bay" {
  tab = open_mine()
  for button in ["Edit", "Add pillar", "Cancel", "Delete"] {
    tab.focus(button)
    tab.key_down("enter")
    for _ in 0..4 { tab.key_repeat("enter") }
    tab.key_up("enter")
    if button == "Add pillar" { expect tab.is_visible("7 of 24") }
  }

  expect saved_plans(tab) == [plan_of(:learner)]
}

test "a held Backspace removes just one piece, and selects the one before it" {
  tab = open_game()
  tab.click("Copy")
  press_floor(tab, :mouse, [xy(27, 15)])
  tab.key_down("backspace")
  for _ in 0..4 { tab.key_repeat("backspace") }
  tab.key_up("backspace")
  expect tab.is_visible("5 of 24") and (tab.value("X"), tab.value("Y")) == ("27", "9")
}

test "neither Delete nor the bin removes the van or the door" {
  tab = open_game()
  tab.click("Copy")
  for (point, fields) in [(xy(4, 12), "X Y"), (xy(52, 12), "Y")] {
    press_floor(tab, :mouse, [point])
    tab.press("delete")
    expect tab.texts(css(".dial label")).join(" ") == fields
    expect tab.is_visible("6 of 24") and tab.is_disabled("Remove")
  }
}

test "the keyboard alone builds a bay and drives it, and typing is only typing" {
  set_time_limit(3m)
  tab = open_game()
  tab_to(tab, "New")
  tab.press("enter")
  for kind in ["nozzle", "brush", "pillar", "wall"] {
    tab_to(tab, "Add {kind}")
    press_each(tab, "enter up left")
  }

  // This selects the pillar and makes it larger, and then moves the nozzle out of the van's way.
  tab_to(tab, "Selected")
  tab.press("up")
  tab_to(tab, "Radius")
  tab.press("up")
  tab_to(tab, "Selected")
  press_each(tab, "up up")
  tab_to(tab, "Water")
  tab.press("space")
  tab_to(tab, "Y")
  press_each(tab, "2 tab")
  tab_to(tab, "Name")
  press_each(tab, "shift+w a r m space s p r a y")
  expect tab.value("Name") == "Warm spray"
  tab_to(tab, "Save")
  tab.press("enter")
  expect listed(tab) == ["Warm spray, 0 stars: Draft"]
  expect saved_plans(tab)[0].pieces == [
    Piece.nozzle(place(25.5, 2), :water, 90, 56, 160),
    :brush(place(29.5, 7.5), :clockwise, 40),
    :pillar(place(21.5, 15.5), 21),
    :wall(place(26.5, 15.5), place(32.5, 15.5)),
  ]

  tab.press("enter")
  expect tab.is_visible("0.00 s") and tab.is_visible("Mute")
  hold_keys(tab, ["up"], 1s)
  expect tab.texts(css(".dashboard :is(h1, b)")) == ["Warm spray", "1.00 s", "0/15"]
}

test "nothing that someone does at random in the editor breaks the page" {
  set_time_limit(3m)
  tab = open_mine()
  tab.set_frame_rate(2)
  tab.click("Edit")
  tab.click("Add wall")
  tab.run_random_steps(40)
}
