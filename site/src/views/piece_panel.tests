import test_tabs { BrowserTab, css, wait }
import ../driver { open_game }
import ../rules/plan { Piece, place, plan_of }
import ./editor { press_each, saved_plans }

with test_tabs

// The point is in meters.
fn press_floor(tab: BrowserTab, x: F64, y: F64, by_touch: Bool) {
  if by_touch {
    tab.finger_down(css(".board svg"), x, y)
    tab.finger_up()
  } else {
    tab.point_at(css(".board svg"), x, y)
    tab.pointer_down()
    tab.pointer_up()
  }
}

fn copy_with_lower_brush_selected() -> BrowserTab {
  tab = open_game()
  tab.click("Copy")
  tab.type("Name", "Mine")
  press_floor(tab, 27, 15, false)
  tab
}

test "a typed number is kept for its own brush when the other brush is pressed next" {
  set_time_limit(3m)
  by_touch = each(false, true)
  (label, text, at, radius) = each(
    ("Y", "25", place(27, 24), 40),
    ("X", "60", place(52, 15), 40),
    ("X", "20.3", place(20.5, 15), 40),
    ("Radius", "4", place(27, 15), 60),
  )

  tab = copy_with_lower_brush_selected()
  tab.type(label, text)
  press_floor(tab, 27, 9, by_touch)
  expect ["X", "Y", "Radius"].map(field => tab.value(field)) == ["27", "9", "2"]
  tab.click("Save")
  expect saved_plans(tab)[0].pieces[4..]
    == [Piece.brush(place(27, 9), :counterclockwise, 40), :brush(at, :clockwise, radius)]
}

test "a field that's emptied a digit at a time goes back to what it held" {
  tab = copy_with_lower_brush_selected()
  tab.focus("X")
  press_each(tab, "end backspace backspace tab")
  expect tab.value("X") == "27"
  tab.click("Save")
  expect saved_plans(tab) == [plan_of(:learner)]
}
