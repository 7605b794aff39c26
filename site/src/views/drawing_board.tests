import test_tabs { css, wait }
import ../driver { choose, editor_floor, is_inside, listed, open_game, open_mine, open_on_phone }
import ../driver { press_floor, saved_plans, saved_text, wait_out_double_tap, whole_screen }
import ../rules/plan { Piece, Plan, empty_plan, place }

with test_tabs

test "a mouse moves the van, the door and a piece, and Delete removes it" {
  tab = open_game()
  tab.click("New")
  tab.click("Add brush")
  tab.click("Add pillar")
  press_floor(tab, :mouse, [xy(5, 12), xy(9, 5)])
  press_floor(tab, :mouse, [xy(52, 12), xy(40, 17.5)])
  press_floor(tab, :mouse, [xy(26, 4), xy(31, 9)])
  tab.press("delete")
  press_floor(tab, :mouse, [xy(27, 12), xy(41, 20.5)])
  press_floor(tab, :mouse, [xy(20, 20), xy(25, 20)])
  tab.type("Name", "Dragged")
  tab.click("Save")
  expect saved_plans(tab)
    == [Plan { start: place(8, 5), door: 35, pieces: [:brush(place(40, 20.5), :clockwise, 40)] }]
}

test "a wobbly tap selects a piece, and doesn't move it" {
  tab = open_mine()
  tab.resize(390, 800)
  tab.click("Edit")
  press_floor(tab, :finger, [xy(27, 9), xy(27.4, 9)])
  expect (tab.value("X"), tab.value("Y")) == ("27", "9")
}

test "a second finger ends a drag, and the piece stays where it had got to" {
  tab = open_on_phone(800, 370)
  tab.tap("Copy")
  wait_out_double_tap()
  tab.finger_down(editor_floor(), 27, 15)
  tab.finger_move(editor_floor(), 33, 15)
  tab.finger_down(editor_floor(), 20, 3, finger: 2)
  tab.finger_move(editor_floor(), 38, 20)
  for finger in [1, 2] { tab.finger_up(finger: finger) }
  expect ["X", "Y", "Radius"].map(label => tab.value(label)) == ["33", "15", "2"]
}

test "only the left button selects a brush, which can then be turned the other way" {
  tab = open_game()
  tab.click("Copy")
  tab.point_at(editor_floor(), 27, 15)
  tab.right_click(editor_floor())
  expect (tab.value("X"), tab.value("Y")) == ("4", "12")
  press_floor(tab, :mouse, [xy(27, 15)])
  tab.click("Counterclockwise")
  tab.type("Name", "Mine")
  tab.click("Save")
  expect saved_plans(tab)[0].pieces[4..]
    == [9.0, 15.0].map(y => Piece.brush(place(27, y), :counterclockwise, 40))
}

test "touch alone builds a bay and drives it, on a phone held either way" {
  set_time_limit(3m)
  (width, height) = each((800, 370), (390, 800))
  screen = whole_screen(width, height)
  tab = open_on_phone(width, height)
  tab.tap("New")
  for (kind, to) in [("nozzle", xy(14, 4)), ("brush", xy(40, 20)), ("pillar", xy(44, 3))] {
    wait_out_double_tap()
    tab.tap("Add {kind}")
    press_floor(tab, :finger, [xy(26, 12), to])

    // Every control shows, and none lies over the hall.
    board = tab.bounding_box(editor_floor())
    for control in tab.bounding_boxes(css("button, input, select")) {
      expect is_inside(control, screen) and not control.overlaps(board)
    }

    expect is_inside(board, screen) and board.width > 370.0 and board.height > 170.0
  }

  tab.tap("Add wall")
  press_floor(tab, :finger, [xy(26, 12), xy(22, 20)])
  press_floor(tab, :finger, [xy(25, 20), xy(28, 17)])
  press_floor(tab, :finger, [xy(14, 4), xy(14, 4)])
  tab.tap("Water")
  press_floor(tab, :finger, [xy(14, 8), xy(24, 4)])
  tab.tap("Name")
  tab.type("Name", "Warm spray")
  tab.tap("Save")
  expect listed(tab) == ["Warm spray, 0 stars: Draft"]
  expect saved_plans(tab)[0].pieces == [
    Piece.nozzle(place(14, 4), :water, 0, 56, 160),
    :brush(place(40, 20), :clockwise, 40),
    :pillar(place(44, 3), 20),
    :wall(place(19, 20), place(28, 17)),
  ]

  tab.tap("Drive")
  tab.finger_down("Throttle", 20, 20)
  wait(6.3s)
  expect tab.texts(css(".verdict h2, .verdict strong")) == ["You missed 15 spots", "6.17 s"]
}

test "a finger can select a piece in each corner of the grid" {
  (width, height) = each((800, 370), (390, 800))
  corners = [place(0, 0), place(52, 0), place(0, 24), place(52, 24)]
  plan = Plan { ..empty_plan, pieces: corners.map(corner => Piece.pillar(corner, 10)) }
  tab = open_on_phone(width, height)
  tab.store(:local, "bays", saved_text([("Corners", plan)]))
  choose(tab, "Corners")
  tab.tap("Edit")
  wait_out_double_tap()
  for corner in corners {
    press_floor(tab, :finger, [corner.point(), corner.point()])
    expect (tab.value("X"), tab.value("Y")) == ("{corner.x / 2}", "{corner.y / 2}")
  }
}
