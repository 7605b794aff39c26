// Trying a bay from the editor, through the whole page.
import test_tabs { BoundingBox, BrowserTab, css, wait }
import ./driver { choose, chosen, clock, drive_spotless, editor_floor, fill, hold_keys, is_inside }
import ./driver { listed, misplaced, open_game, open_mine, open_on_phone, open_with, press_each }
import ./driver { problem, saved, saved_plans, saved_text, spotless, tab_to, twelve_bays }
import ./driver { wait_out_double_tap, washed, whole_screen }
import ./rules/link { good_link, link_to, odd_name }
import ./rules/plan { empty_plan, place, plan_of, with_piece }
import ./rules/shelf { MyBay }

with test_tabs

// As in "You missed 3 spots, 6.34 s, ★".
fn report(tab: BrowserTab) -> Text {
  (tab.texts(css(".verdict :is(h2, strong)")) + tab.texts(css(".verdict .stars b"))).join(", ")
}

fn best_trial(tab: BrowserTab) -> Text { tab.texts(css(".best-trial")).join("") }

fn drive_straight_out(tab: BrowserTab) { hold_keys(tab, ["up"], 6.5s) }

test "a trial needs no name, has no par and no Share, and keeps nothing" {
  set_time_limit(2m)
  tab = open_game()
  tab.click("Copy")
  tab.click("Try")
  expect tab.texts(css(".dashboard :is(h1, small)")) == ["Trial", "no par", "clean"]
  expect tab.count(css(".strip li")) == 15
  drive_straight_out(tab)
  expect report(tab) == "You missed 3 spots, 6.34 s, ★"
  expect tab.texts(css(".verdict :is(small, p, .badge)"))
    == ["Exit inspection · Trial", "Nearly. A spotless van gets the second star."]
  expect tab.texts(css("dialog button")) == ["Back to editor", "Wash again"]
  tab.click("Back to editor")
  expect tab.value("Name") == "" and problem(tab) == ""
  expect best_trial(tab) == "Best trial: 3 missed in 6.34 s"
  tab.click("Cancel")
  expect listed(tab).is_empty() and tab.texts(css(".bays small"))[0] == "Par 20 s"
  expect saved(tab) == [none, none]

  // The next edit doesn't inherit it, even with the same layout.
  tab.click("Copy")
  expect best_trial(tab) == ""
}

test "the same moves give the same wash and time in a trial as in the saved bay" {
  set_time_limit(2m)
  tab = open_game()
  tab.click("Copy")
  tab.type("Name", "Mine")
  tab.click("Try")
  drive_spotless(tab, :learner)
  expect report(tab) == "Spotless!, 6.78 s, ★★"
  tab.click("Back to editor")
  tab.click("Save")
  tab.click("Drive")
  drive_spotless(tab, :learner)
  expect report(tab) == "Spotless!, 6.78 s, ★★★"
}

test "Restart begins another trial, and the pause leads back to the editor as it was left" {
  tab = open_game()
  choose(tab, "Lopsided")
  tab.click("New")
  tab.type("Name", " Half a name ")
  tab.click("Add brush")
  tab.click("Add wall")
  tab.type("Selected", "Brush 1")
  fill(tab, [("X", "40"), ("Radius", "2.35")])
  before = tab.screen()

  tab.click("Try")
  hold_keys(tab, ["up"], 1s)
  tab.click("Restart")
  expect clock(tab) == "0.00 s" and tab.is_visible("Trial")
  tab.click("Pause")
  expect tab.texts(css("dialog button")) == ["Back to editor", "Keep driving"]
  tab.click("Back to editor")
  expect tab.screen() == before and tab.is_focused("The hall")
  expect ["Name", "X", "Radius"].map(label => tab.value(label)) == [" Half a name ", "40", "2.35"]

  tab.click("Cancel")
  expect chosen(tab) == ["Lopsided"]
  tab.click("Drive")
  tab.click("Pause")
  expect tab.texts(css("dialog button")) == ["All bays", "Keep driving"]
}

test "after two trials, Cancel leaves the same bay chosen, and muting is remembered" {
  tab = open_game()
  choose(tab, "Lopsided")
  tab.click("New")
  for keys in ["m p", "p"] {
    tab.click("Try")
    press_each(tab, keys)
    tab.click("Back to editor")
    wait_out_double_tap()
  }

  tab.click("Cancel")
  expect chosen(tab) == ["Lopsided"]
  tab.reload()
  tab.click("Drive")
  expect tab.is_visible("Unmute")
}

test "a refused Save is still shown after a trial, but not in the next edit" {
  tab = open_game()
  tab.click("New")
  tab.click("Save")
  tab.click("Try")
  tab.press("p")
  tab.press_in("Back to editor", "enter")
  expect problem(tab) == "Can’t save. Give it a name of 1 to 24 characters."
  tab.click("Cancel")
  tab.click("New")
  expect problem(tab) == ""
}

test "Try is refused for a layout that can't be driven, but not for a full shelf" {
  tab = open_with(twelve_bays()[1..])
  tab.click("New")
  tab.store(:local, "bays", saved_text(twelve_bays()))
  tab.click("Add pillar")
  fill(tab, [("X", "4")])
  tab.type("Selected", "The door")
  for (button, refusal) in [("Try", "Can’t try."), ("Save", "Can’t save."), ("Try", "Can’t try.")] {
    tab.click(button)
    expect problem(tab) == "{refusal} Pillar 1 is touching the van or under it."
    expect tab.value("X") == "4" and not tab.is_visible("Trial")
  }

  fill(tab, [("X", "20")])
  tab.type("Name", "Spare")
  expect problem(tab) == "Can’t save. My bays is full. It holds 12."
  tab.click("Try")
  expect tab.is_visible("Trial")
}

test "a link that's pasted in during a trial waits until the edit is over" {
  tab = open_game()
  tab.click("New")
  tab.type("Name", "Unfinished")
  tab.click("Try")
  tab.visit("/#{good_link()}")
  hold_keys(tab, ["up"], 1s)
  expect tab.is_visible("Trial") and clock(tab) == "1.00 s"
  tab.click("Pause")
  tab.click("Back to editor")
  expect tab.value("Name") == "Unfinished" and saved(tab) == [none, none]
  tab.click("Save")
  expect listed(tab) == ["Unfinished, 0 stars: Draft", "{odd_name}, 0 stars: Par 7 s"]
}

fn repeat_key(tab: BrowserTab, key: Str) {
  for _ in 0..3 { tab.key_repeat(key) }
}

test "the keyboard alone tries a bay, and a key that's still held from driving moves nothing" {
  set_time_limit(3m)
  tab = open_game()
  tab_to(tab, "New")
  tab.press("enter")
  tab_to(tab, "Add pillar")
  tab.press("enter")
  tab_to(tab, "X")
  press_each(tab, "2 0 tab 3")
  tab_to(tab, "Try")
  tab.press("enter")
  hold_keys(tab, ["up"], 2s)
  tab.press("r")
  hold_keys(tab, ["up"], 2s)
  expect clock(tab) == "2.00 s"
  tab.press("p")
  tab_to(tab, "Back to editor")
  tab.press("enter")
  expect best_trial(tab) == ""

  tab_to(tab, "Try")
  tab.press("space")
  tab.key_down("up")
  wait(6.3s)
  expect report(tab) == "You missed 15 spots, 6.17 s, "
  tab.key_repeat("up")
  tab.press("escape")
  repeat_key(tab, "up")
  expect ["X", "Y", "Radius"].map(label => tab.value(label)) == ["20", "3", "1"]
  expect best_trial(tab) == "Best trial: 15 missed in 6.17 s"

  // Once it's pressed afresh, it moves the pillar, and goes on doing so while it's held.
  tab.key_up("up")
  tab.key_down("up")
  repeat_key(tab, "up")
  expect tab.value("Y") == "1"
}

test "a key that's still held from driving does nothing in a field or on a button either" {
  set_time_limit(2m)
  keys = ["up", "right", "w", "r", "space"]
  tab = open_game()
  tab.click("New")
  tab.click("Add pillar")

  // That these were once pressed in the editor doesn't let them through after the trial.
  for key in keys { tab.press_in("The hall", key) }
  before = tab.screen()
  tab.click("Try")
  for key in keys { tab.key_down(key) }
  tab.click("Pause")
  tab.click("Back to editor")
  for target in ["Name", "Selected", "X", "X slider", "Remove"] {
    tab.focus(target)
    for key in keys { tab.key_repeat(key) }
    expect (target, tab.screen()) == (target, before)
  }

  for key in keys { tab.key_up(key) }
  expect ["Name", "X", "Y"].map(label => tab.value(label)) == ["", "26.5", "11.5"]

  tab.focus("X slider")
  tab.key_down("right")
  repeat_key(tab, "right")
  expect tab.value("X") == "28.5"
}

test "the best of three trials is saved as the record, and sets the par" {
  set_time_limit(3m)
  tab = open_game()
  tab.click("Copy")
  tab.type("Name", "Mine")
  tab.click("Try")
  drive_straight_out(tab)
  tab.click("Wash again")
  drive_spotless(tab, :learner)
  expect report(tab) == "Spotless!, 6.78 s, ★★" and tab.is_visible("New best")
  expect tab.texts(css("dialog button")) == ["Back to editor", "Wash again"]
  tab.click("Wash again")
  drive_straight_out(tab)
  expect report(tab) == "You missed 3 spots, 6.34 s, ★" and not tab.is_visible("New best")
  tab.click("Back to editor")
  expect best_trial(tab) == "Best trial: Spotless in 6.78 s" and saved(tab) == [none, none]

  tab.click("Save")
  expect listed(tab) == ["Mine, {washed}"] and tab.is_visible("Share")
  tab.reload()
  choose(tab, "Mine")
  expect listed(tab) == ["Mine, {washed}"] and tab.is_visible("Share")
  expect tab.texts(css(".bays small"))[0] == "Par 20 s"
}

test "a worse trial of an unchanged layout brings no warning, and leaves the record" {
  set_time_limit(2m)
  tab = open_mine()
  tab.click("Edit")
  tab.click("Try")
  expect tab.texts(css(".dashboard :is(h1, small)")) == ["Trial", "no par", "clean"]
  drive_straight_out(tab)
  tab.click("Back to editor")
  expect best_trial(tab) == "Best trial: 3 missed in 6.34 s"
  tab.click("Save")
  expect listed(tab) == ["Mine, {washed}"] and tab.count(css("dialog")) == 0
}

const clears = "This clears the bay’s record and par."

test "a trial of a changed layout goes with Cancel, and is a draft's record after Save" {
  set_time_limit(3m)
  tab = open_mine()
  before = saved(tab)
  for button in ["Cancel", "Save"] {
    expect listed(tab) == ["Mine, {washed}"]
    tab.click("Edit")
    expect tab.is_visible("6 of 24")
    tab.click("Add wall")
    fill(tab, [("X", "8"), ("Y", "8"), ("End X", "18"), ("End Y", "8")])
    expect best_trial(tab) == ""
    tab.click("Try")
    drive_straight_out(tab)
    expect report(tab) == "You missed 9 spots, 6.31 s, "
    tab.press("escape")
    expect ["X", "Y", "End X", "End Y"].map(label => tab.value(label)) == ["8", "8", "18", "8"]
    tab.click(button)
    expect saved(tab) == before
  }

  expect tab.is_visible("{clears} It will be a draft until you wash it spotless.")
  tab.click("Save and clear")
  expect listed(tab) == ["Mine, 0 stars: Draft · 9 missed in 6.31 s"]
}

test "after a spotless trial of a changed layout, the warning doesn't speak of a draft" {
  set_time_limit(2m)
  tab = open_mine()
  before = saved(tab)
  tab.click("Edit")
  tab.click("Add pillar")
  fill(tab, [("X", "4"), ("Y", "3")])
  tab.click("Try")
  drive_spotless(tab, :learner)
  tab.click("Back to editor")
  tab.click("Save")
  expect tab.is_visible("{clears} Your best trial will be its new record, and its par will be 7 s.")
  tab.click("Keep editing")
  expect best_trial(tab) == "Best trial: Spotless in 6.78 s" and tab.value("X") == "4"
  expect saved(tab) == before

  wait(1s)
  tab.click("Save")
  tab.click("Save and clear")
  expect listed(tab) == ["Mine, {washed}"]
  expect saved_plans(tab) == [with_piece(plan_of(:learner), :pillar(place(4, 3), 20))]
}

test "a trial in a bay from a link leaves its sender's par" {
  set_time_limit(2m)
  link = link_to(MyBay { name: "Dare", design: plan_of(:learner), sent_par: 9 }) else ""
  tab = open_game()
  tab.visit("/#{link}")
  tab.click("Edit")
  tab.click("Try")
  drive_spotless(tab, :learner)
  expect report(tab) == "Spotless!, 6.78 s, ★★"
  tab.click("Back to editor")
  tab.click("Save")
  expect listed(tab) == ["Dare, 3 stars: Par 9 s · Spotless in 6.78 s"]
}

test "a trial is shown and saved only with the layout that it was driven in" {
  set_time_limit(2m)
  tab = open_game()
  tab.click("Copy")
  tab.type("Name", "Mine")
  tab.click("Try")
  drive_spotless(tab, :learner)
  tab.click("Back to editor")
  tab.click("Add wall")
  fill(tab, [("X", "8"), ("Y", "8"), ("End X", "18"), ("End Y", "8")])
  expect best_trial(tab) == ""
  tab.click("Try")
  drive_straight_out(tab)
  tab.click("Back to editor")
  expect best_trial(tab) == "Best trial: 9 missed in 6.31 s"

  tab.click("Remove")
  expect best_trial(tab) == "Best trial: Spotless in 6.78 s"
  tab.press_in("The hall", "up")
  expect best_trial(tab) == ""
  tab.click("Save")
  expect listed(tab) == ["Mine, 0 stars: Draft"]
}

test "a trial goes on whatever another tab does to its bay, and Save keeps that tab's bays" {
  set_time_limit(2m)
  tab = open_mine()
  tab.click("Edit")
  tab.click("Try")
  tab.key_down("up")
  wait(1s)
  tab.store(:local, "bays", saved_text([("Mine", empty_plan), ("Other", empty_plan)]).lines()[1])
  wait(5.5s)
  expect report(tab) == "You missed 3 spots, 6.34 s, ★" and not tab.is_visible(css(".unrecorded"))
  tab.click("Back to editor")
  tab.click("Save")
  expect listed(tab) == ["Other, 0 stars: Draft", "Mine, 1 star: Draft · 3 missed in 6.34 s"]
}

// The hall is whole and of a useful size, and nothing lies over another thing.
fn expect_editor_in_view(tab: BrowserTab, screen: BoundingBox) {
  hall = tab.bounding_box(editor_floor())
  boxes = [hall]
    + ["Name", "Cancel", "Try", "Save"].map(label => tab.bounding_box(label))
    + tab.bounding_boxes(css(".best-trial, .problem"))
  expect misplaced(boxes, screen) == []
  expect hall.width > 370.0 and hall.height > 170.0 and tab.bounding_box("Name").width > 130.0
}

test "touch alone tries a bay and saves it, on a phone held either way" {
  set_time_limit(3m)
  (width, height) = each((800, 370), (390, 800))
  screen = whole_screen(width, height)
  tab = open_on_phone(width, height)
  tab.tap("Copy")
  hall = tab.bounding_box(editor_floor())
  wait_out_double_tap()
  tab.tap("Try")
  tab.finger_down("Throttle", 20, 20)
  wait(6s)
  expect tab.is_visible("Trial") and is_inside(tab.bounding_box("Pause"), screen)
  wait(1.5s)
  tab.finger_up()
  tab.tap("Back to editor")
  expect best_trial(tab) == "Best trial: 3 missed in 6.34 s"
  expect_editor_in_view(tab, screen)

  // A drag hides the best trial, and the hall mustn't move under the finger when it does.
  expect tab.bounding_box(editor_floor()) == hall

  tab.tap("Save")
  expect problem(tab) == "Can’t save. Give it a name of 1 to 24 characters."
  expect best_trial(tab) == "Best trial: 3 missed in 6.34 s"
  expect_editor_in_view(tab, screen)
  tab.type("Name", "Mine")
  wait_out_double_tap()
  tab.tap("Save")
  expect listed(tab) == ["Mine, 1 star: Draft · 3 missed in 6.34 s"]
}

test "on a narrow phone, a trial's heading leaves room for the buttons as the numbers grow" {
  set_time_limit(2m)
  tab = open_on_phone(360, 640)
  tab.tap("Copy")
  wait_out_double_tap()
  tab.tap("Try")
  hold_keys(tab, ["up"], 100ms)
  wait(5s)
  hold_keys(tab, ["up"], 5.9s)
  expect tab.texts(css(".dashboard :is(h1, b)")) == ["Trial", "11.00 s", "12/15"]
  expect not tab.overflows_horizontally(css("html"))
    and not tab.overflows_horizontally(css(".dashboard"))
}
