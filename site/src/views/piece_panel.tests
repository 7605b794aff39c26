import test_tabs { BrowserTab }
import ../driver { Pointer, choose, open_game, open_with, press_each, press_floor, saved_plans }
import ../rules/plan { Piece, empty_plan, place, plan_of }
import ../rules/vector { xy }

with test_tabs

fn copy_with_lower_brush_selected() -> BrowserTab {
  tab = open_game()
  tab.click("Copy")
  tab.type("Name", "Mine")
  press_floor(tab, :mouse, [xy(27, 15)])
  tab
}

test "a typed number is kept for its own brush when the other brush is pressed next" {
  set_time_limit(3m)
  pointer = each(Pointer.all)
  (label, text, at, radius) = each(
    ("Y", "25", place(27, 24), 40),
    ("X", "60", place(52, 15), 40),
    ("X", "20.3", place(20.5, 15), 40),
    ("Radius", "4", place(27, 15), 60),
  )

  tab = copy_with_lower_brush_selected()
  tab.type(label, text)
  press_floor(tab, pointer, [xy(27, 9)])
  expect ["X", "Y", "Radius"].map(field => tab.value(field)) == ["27", "9", "2"]
  tab.click("Save")
  expect saved_plans(tab)[0].pieces[4..]
    == [Piece.brush(place(27, 9), :counterclockwise, 40), :brush(at, :clockwise, radius)]
}

test "a field that's emptied a digit at a time goes back to what it held" {
  tab = copy_with_lower_brush_selected()
  tab.focus("X")
  press_each(tab, "end backspace backspace tab")
  expect tab.value("X") == "27"
  tab.click("Save")
  expect saved_plans(tab) == [plan_of(:learner)]
}

// No entry is for the last piece, which is only there to be pressed.
const before_typing = Plan {
  ..empty_plan,
  pieces: [
    :nozzle(place(13, 6), :soap, 90, 56, 160),
    :brush(place(27, 15), :clockwise, 40),
    :pillar(place(35, 20), 20),
    :wall(place(20, 3), place(30, 3)),
    :pillar(place(44, 12), 40),
  ],
}

// Every field of every kind of item, with the keys for it and the number that it should end up
// with. Some are too large, too small, off the grid or just right, and some leave no number at all.
const entries = [
  ("The van’s start", "X", "5 . 3", "5.5"),
  ("The van’s start", "Y", "1 4 backspace backspace", "12"),
  ("The door", "Y", "5 0", "20"),
  ("Soap nozzle 1", "X", "1 6", "16"),
  ("Soap nozzle 1", "Y", "- 3", "0"),
  ("Soap nozzle 1", "Aim", "- 4 5", "315"),
  ("Soap nozzle 1", "Spread", "4 0 0", "90"),
  ("Soap nozzle 1", "Reach", "1 2 . 0 4", "12.05"),
  ("Brush 2", "X", "3 e", "27"),
  ("Brush 2", "Y", "2 5", "24"),
  ("Brush 2", "Radius", "1", "1.5"),
  ("Pillar 3", "X", "-", "35"),
  ("Pillar 3", "Y", "8 backspace 1 9 . 9", "20"),
  ("Pillar 3", "Radius", "backspace", "1"),
  ("Wall 4", "X", "2 2 .", "22"),
  ("Wall 4", "Y", "4 . 4 backspace 8", "5"),
  ("Wall 4", "End X", "1 e 2", "52"),
  ("Wall 4", "End Y", "9 9 backspace backspace", "3"),
]

const after_typing = Plan {
  start: place(5.5, 12),
  door: 40,
  pieces: [
    :nozzle(place(16, 0), :soap, 315, 90, 241),
    :brush(place(27, 24), :clockwise, 30),
    :pillar(place(35, 20), 20),
    :wall(place(22, 5), place(52, 3)),
    :pillar(place(44, 12), 40),
  ],
}

type Way = tab | enter | floor | click | tap | swipe | list | add | trial | save

// Each way ends in the editor, and changes nothing in the bay by itself.
fn leave_the_field(tab: BrowserTab, way: Way) {
  match way {
    :tab | :enter => tab.press(way.name)
    :floor => press_floor(tab, :mouse, [xy(38, 12)])
    :click => press_floor(tab, :mouse, [xy(44, 12)])
    :tap => press_floor(tab, :finger, [xy(44, 12)])

    // Unlike a tap, this leaves the focus where it is.
    :swipe => press_floor(tab, :finger, [xy(44, 12), xy(48, 12), xy(44, 12)])
    :list => tab.type("Selected", "Pillar 5")
    :add => {
      tab.click("Add brush")
      tab.press_in("Remove", "enter")
    }
    :trial => {
      tab.click("Try")
      tab.press("p")
      tab.press_in("Back to editor", "enter")
    }
    :save => {
      tab.click("Save")
      tab.press_in("Edit", "enter")
    }
  }
}

test "however a field is left, its own piece gets the nearest number, and no other changes" {
  set_time_limit(3m)
  way = each(Way.all)
  tab = open_with([("Mine", before_typing)])
  tab.resize(800, 370)
  choose(tab, "Mine")
  tab.click("Edit")
  for (item, label, keys, number) in entries {
    tab.type("Selected", item)
    tab.press_in(label, "ctrl+a")
    press_each(tab, keys)
    leave_the_field(tab, way)
    if way is not :tab | :enter | :floor { tab.type("Selected", item) }
    expect (item, label, tab.value(label)) == (item, label, number)
  }

  tab.click("Save")
  expect saved_plans(tab) == [after_typing]
}

test "an emptied field goes back to its latest number, however that was set" {
  tab = copy_with_lower_brush_selected()
  for (target, keys, number) in [
    ("X", "ctrl+a 6 0 enter", "52"),
    ("X", "down", "51.5"),
    ("X", "ctrl+a 3 0 tab", "30"),
    ("The hall", "left", "29.5"),
    ("X slider", "left", "29"),
  ] {
    tab.focus(target)
    press_each(tab, keys)
    tab.focus("X")
    press_each(tab, "ctrl+a 9 backspace tab")
    expect (keys, tab.value("X"), tab.value("X slider")) == (keys, number, number)
  }
}

test "a finger that drags the piece has the last word over a field that still has the focus" {
  text = each("25", "")
  tab = copy_with_lower_brush_selected()
  tab.type("Y", text)
  press_floor(tab, :finger, [xy(27, if text == "" { 15 } else { 24 }), xy(27, 19)])
  tab.press("tab")
  expect tab.value("Y") == "19"
  tab.click("Save")
  expect saved_plans(tab)[0].pieces[5] == :brush(place(27, 19), :clockwise, 40)
}

// Stet takes it for no number. The browser skips the comma, so it may send no change event.
test "a field isn't left blank by a stray comma" {
  tab = copy_with_lower_brush_selected()
  for keys in ["3 0", "3 , 0", "4 , 5"] {
    tab.focus("X")
    press_each(tab, "ctrl+a {keys} tab")
    expect (keys, tab.value("X"), tab.value("X slider")) == (keys, "30", "30")
  }
}
