import test_tabs { css, role, wait }
import ./driver { choose, chosen, drive_spotless, hold_keys, is_inside, listed, open_game }
import ./driver { open_on_phone, open_with, panels_on_canvas, saved_text, spotless, twelve_bays }
import ./driver { wait_out_double_tap, washed, whole_screen }
import ./rules/plan { Piece, Plan, empty_plan, place, plan_of }
import ./rules/score { Score }
import ./rules/van { Van }
import ./rules/vector { xy }

with test_tabs

test "a bay is a draft until it's washed spotless, and then its par is its best time" {
  set_time_limit(3m)
  tab = open_with([("Mine", plan_of(:learner))])
  expect listed(tab) == ["Mine, 0 stars: Draft"]
  choose(tab, "Mine")
  tab.click("Drive")
  expect tab.texts(css(".dashboard h1, .dashboard small")) == ["Mine", "draft", "clean"]
  hold_keys(tab, ["up"], 6.5s)
  expect tab.texts(css(".verdict h2, .verdict strong")) == ["You missed 3 spots", "6.34 s"]
  expect tab.is_visible(role(:img, "1 of 3 stars"))
  expect tab.texts(css("dialog button")) == ["All bays", "Wash again"]
  tab.click("All bays")
  expect listed(tab) == ["Mine, 1 star: Draft · 3 missed in 6.34 s"] and not tab.is_visible("Share")

  tab.click("Drive")
  drive_spotless(tab, :learner)
  expect tab.texts(css(".verdict :is(h2, strong, p, .badge)"))
    == ["Spotless!", "6.78 s", "That’s inside the par of 7 s. The duck is proud.", "New best"]
  expect tab.is_visible(role(:img, "3 of 3 stars"))
  expect tab.texts(css("dialog button")) == ["All bays", "Share", "Wash again"]
  tab.reload()
  expect listed(tab) == ["Mine, 3 stars: Par 7 s · Spotless in 6.78 s"]
  expect tab.texts(css(".bays small")).first() == "Par 20 s"
  expect tab.texts(css(".bays .stars b")) == ["", "", "", ""]
}

test "the menu shows a bay of mine with the van at its start, and no demo" {
  tab = open_with([("Mine", plan_of(:lopsided))])
  expect tab.has_text(css(".coach"), "Demo")
  choose(tab, "Mine")
  wait(2s)
  expect chosen(tab) == ["Mine"] and not tab.has_text(css(".coach"), "Demo")
  expect panels_on_canvas(tab, Van { position: xy(4, 7) }).all(seen => seen.ends_with("needs soap"))
}

test "a damaged bay is left out, and the other bays and today's records stay" {
  tab = open_game()
  lines = saved_text(
    [("One", empty_plan), ("Two", empty_plan), ("Three", empty_plan)],
    [617, 618, 619].map(ticks => Score { missed: 15, ticks }),
  ).lines()

  tab.store(:local, "records", `{"scores":{"learner":{"missed":3,"ticks":634}}}`)
  tab.store(:local, "bays", "{lines[0]}\n{lines[1].first_bytes(50)}\n{lines[2]}")
  tab.reload()
  expect tab.texts(css(".bays small")).first() == "3 missed in 6.34 s"
  expect listed(tab)
    == ["One, 0 stars: Draft · 15 missed in 6.17 s", "Three, 0 stars: Draft · 15 missed in 6.19 s"]
}

test "the menu follows what another tab does to the chosen bay" {
  tab = open_with([("Mine", plan_of(:lopsided))])
  choose(tab, "Mine")
  tab.store(:local, "bays", saved_text([("Moved", empty_plan)]))
  wait(200ms)
  expect chosen(tab) == ["Moved"]
  expect panels_on_canvas(tab, Van { position: xy(4, 12) })
    .all(seen => seen.ends_with("needs soap"))
  tab.store(:local, "bays", none)
  wait(200ms)
  expect chosen(tab) == ["Learner Lane"] and listed(tab).is_empty()
}

test "a run in a bay that has since been deleted gets its report, and doesn't bring it back" {
  set_time_limit(2m)
  tab = open_with([("Mine", empty_plan)])
  choose(tab, "Mine")
  tab.click("Drive")
  tab.store(:local, "bays", none, is_heard: each(true, false))
  hold_keys(tab, ["up"], 6.3s)
  expect tab.texts(css(".verdict h2, .verdict strong")) == ["You missed 15 spots", "6.17 s"]
  expect tab.is_visible(css(".unrecorded"))
  tab.click("Wash again")
  expect chosen(tab) == ["Learner Lane"] and listed(tab).is_empty()
}

test "two tabs that finish together in my bays keep each other's records" {
  set_time_limit(2m)
  tabs = [open_with([("Empty", empty_plan), ("Mine", plan_of(:learner))]), open_game()]
  for index, name in ["Empty", "Mine"] {
    choose(tabs[index], name)
    tabs[index].click("Drive")
  }

  for tab in tabs { tab.key_down("up") }
  wait(6.5s)
  for tab in tabs {
    expect not tab.is_visible(css(".unrecorded"))
    tab.click("All bays")
    expect listed(tab)
      == ["Empty, 0 stars: Draft · 15 missed in 6.17 s", "Mine, 1 star: Draft · 3 missed in 6.34 s"]
  }
}

test "with 12 bays on a phone, each can be chosen, and the hall can still be seen" {
  set_time_limit(2m)
  (width, height) = each((390, 800), (800, 370), (360, 640))
  screen = whole_screen(width, height)
  tab = open_on_phone(width, height)
  tab.store(:local, "bays", saved_text(twelve_bays()))
  for (name, _) in twelve_bays() {
    // The list scrolls, so the next bay may be in the same place.
    wait_out_double_tap()
    tab.tap(css(".bay strong", text: name))
    expect chosen(tab) == [name]
    expect is_inside(tab.bounding_box(css(".bay[aria-pressed=true]")), screen)
  }

  hall = tab.bounding_box(css("canvas"))
  expect hall.height > 150.0
    and is_inside(hall, screen)
    and is_inside(tab.bounding_box("Drive"), screen)
  expect not tab.overflows_horizontally(css("html"))
}

test "a saved bay whose spout casts a shadow keeps its record, and the strip shows that shadow" {
  pieces: List<Piece> = [
    :nozzle(place(20, 5), :soap, 90, 56, 160),
    :nozzle(place(20, 8), :water, 0, 56, 160),
  ]

  tab = open_with([("Mine", Plan { ..empty_plan, start: place(20, 12), pieces })], [spotless])
  expect listed(tab) == ["Mine, {washed}"]
  choose(tab, "Mine")
  tab.click("Drive")
  hold_keys(tab, ["space", "up"], 1.2s)
  expect tab.texts(css(".strip .stage-soaped"))
    == ["Left wing: needs scrub", "Left cab door: needs scrub"]
}
