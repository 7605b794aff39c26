// Steps that the page's tests share.
import test_tabs { BoundingBox, BrowserTab, TestColor, css, open_blank_tab, open_tab, role, wait }
import ./rules/bays { Bay }
import ./rules/demo
import ./rules/plan { Design, Plan, empty_plan, plan_of }
import ./rules/run { Run }
import ./rules/score { Score }
import ./rules/shelf { Shelf, read_shelf, write_shelf }
import ./rules/trials { Trials }
import ./rules/van { Controls, Van }
import ./rules/vector { Vector, xy }

pub fn open_game() -> BrowserTab {
  tab = open_tab("/")
  tab.set_frame_rate(10)
  wait(300ms)
  tab
}

pub fn open_on_phone(width: Int, height: Int) -> BrowserTab {
  tab = open_blank_tab()
  tab.add_touch_screen()
  tab.resize(width, height)
  tab.visit("/")
  tab.set_frame_rate(10)
  wait(300ms)
  tab
}

pub fn whole_screen(width: Int, height: Int) -> BoundingBox {
  BoundingBox { x: 0, y: 0, width: F64(width), height: F64(height) }
}

// Layout is rounded to fractions of a pixel.
pub fn is_inside(box: BoundingBox, outer: BoundingBox) -> Bool {
  outer.x - 0.5 <= box.x
    and box.x + box.width <= outer.x + outer.width + 0.5
    and outer.y - 0.5 <= box.y
    and box.y + box.height <= outer.y + outer.height + 0.5
}

// Whatever is off the screen, or lies over another of them.
pub fn misplaced(boxes: [BoundingBox], screen: BoundingBox) -> List<Text> {
  var found = List<Text>()
  for index, box in boxes {
    if not is_inside(box, screen) { found.push("{box} is off the screen") }
    if boxes[..index].any(other => other.overlaps(box)) { found.push("{box} is over another") }
  }

  found
}

// Each bay's id is its place in the list, and `records` go to the first bays.
pub fn saved_text(bays: [(Text, Design)], records: [Score] = []) -> Text {
  var shelf = Shelf()
  for index, (name, design) in bays {
    shelf.save("{index}", name, design, false, Trials()) catch e { panic("{e}") }
    if records.get(index) is some(record) { expect shelf.enter("{index}", design, record) }
  }

  write_shelf(shelf)
}

pub fn open_with(bays: [(Text, Design)], records: [Score] = []) -> BrowserTab {
  tab = open_game()
  tab.store(:local, "bays", saved_text(bays, records))
  tab
}

// The score of Learner Lane's demo, and how the menu lists a bay that has it as its record.
pub const spotless = Score { missed: 0, ticks: 678 }
pub const washed = "3 stars: Par 7 s · Spotless in 6.78 s"

// A copy of Learner Lane, with a spotless record.
pub fn open_mine() -> BrowserTab {
  tab = open_with([("Mine", plan_of(:learner))], [spotless])
  choose(tab, "Mine")
  tab
}

// Each has its door in another place, and none has any pieces.
pub fn twelve_bays() -> List<(Text, Design)> {
  List.filled_by(12, index => ("Bay {index + 1}", Plan { ..empty_plan, door: 8 + index }))
}

pub fn saved(tab: BrowserTab) -> List<Text?> {
  [tab.stored(:local, "bays"), tab.stored(:local, "records")]
}

pub fn saved_plans(tab: BrowserTab) -> List<Plan> {
  saved = read_shelf(tab.stored(:local, "bays") else "") else panic("any text is a shelf")
  saved.bays.map((_, bay) => bay.design)
}

pub fn choose(tab: BrowserTab, name: Str) { tab.click(css(".bay strong", text: name)) }

pub fn chosen(tab: BrowserTab) -> List<Text> { tab.texts(css(".bay[aria-pressed=true] strong")) }

// Each of My bays, as in "Mine, 1 star: Draft · 3 missed in 6.34 s".
pub fn listed(tab: BrowserTab) -> List<Text> {
  (names, lines) = (tab.texts(css(".mine strong")), tab.texts(css(".mine small")))
  List.filled_by(names.size, index => {
    stars = tab.texts(css(".mine .bay:nth-child({index + 1}) .stars b")).join("").char_count()
    "{names[index]}, {stars.with_noun("star", "stars")}: {lines[index]}"
  })
}

pub fn fill(tab: BrowserTab, fields: [(Str, Str)]) {
  for (label, text) in fields {
    tab.type(label, text)
    tab.press("enter")
  }
}

pub fn problem(tab: BrowserTab) -> Text { tab.texts(css(".problem")).join("") }

// Presses Tab until the target has the focus.
pub fn tab_to(tab: BrowserTab, target: Str) {
  for _ in 0..30 {
    if tab.is_focused(target) { return }
    tab.press("tab")
  }

  expect tab.is_focused(target)
}

pub fn press_each(tab: BrowserTab, keys: Str) {
  for key in keys.words() { tab.press(key) }
}

// For half a second after a press, Stet drops another in the same place as the second half of a
// double tap, even if another button has come up there. views/tap_shield.stet does the same.
pub fn wait_out_double_tap() { wait(600ms) }

pub type Pointer = mouse | finger

// Presses on the first point of a path, moves through the rest and lets go, so one point is a click
// or a tap. The points are in the target's pixels, or in its own units if it's an <svg>.
pub fn press_along(
  tab: BrowserTab,
  pointer: Pointer,
  target: Str,
  path: [Vector],
  held_for: Duration = 0s,
) {
  for index, Vector { x, y } in path {
    match pointer {
      :mouse => {
        tab.point_at(target, x, y)
        if index == 0 { tab.pointer_down() }
      }
      :finger => if index == 0 {
        tab.finger_down(target, x, y)
      } else {
        tab.finger_move(target, x, y)
      }
    }
  }

  if held_for > 0s { wait(held_for) }
  if pointer == :mouse { tab.pointer_up() } else { tab.finger_up() }
}

// The editor's picture of the hall. Points in it are in meters.
pub fn editor_floor() -> Text { css(".board svg") }

pub fn press_floor(tab: BrowserTab, pointer: Pointer, path: [Vector]) {
  press_along(tab, pointer, editor_floor(), path)
}

// The press lands on whatever is at that point of the screen.
pub fn press_screen(tab: BrowserTab, pointer: Pointer, point: Vector, held_for: Duration = 0s) {
  front = css(if tab.count(css("dialog")) > 0 { "dialog" } else { "html" })
  box = tab.bounding_box(front)
  press_along(tab, pointer, front, [point - xy(box.x, box.y)], held_for)
}

// The point of the screen that's so far across the target, halfway down.
pub fn point_in(tab: BrowserTab, target: Str, share: F64 = 0.5) -> Vector {
  box = tab.bounding_box(target)
  xy(box.x + box.width * share, box.y + box.height / 2.0)
}

pub fn start_driving() -> BrowserTab {
  tab = open_game()
  tab.click("Drive")
  tab
}

pub fn start_driving_in(bay: Bay) -> BrowserTab {
  tab = open_game()
  tab.click(css("strong", text: bay.title))
  tab.click("Drive")
  tab
}

pub fn hold_keys(tab: BrowserTab, keys: [Str], time: Duration) {
  for name in keys { tab.key_down(name) }
  wait(time)
  for name in keys { tab.key_up(name) }
}

pub fn clock(tab: BrowserTab) -> Text { tab.texts(role(:timer)).join("") }

// The canvas shows 57 by 26 meters, centered on (27.5, 12). The tests don't take that from the
// camera, so that a slip there is caught.
pub fn color_on_floor(tab: BrowserTab, x: F64, y: F64) -> TestColor {
  box = tab.bounding_box(css("canvas"))
  scale = min(box.width / 57.0, box.height / 26.0)
  tab.color_at(
    css("canvas"),
    box.width / 2.0 + (x - 27.5) * scale,
    box.height / 2.0 + (y - 12.0) * scale,
  )
}

// The bare floor is a dark blue, and each liquid tints it toward its own color.
pub fn tint_at(tab: BrowserTab, point: Vector) -> Text {
  TestColor { r, g, b, .. } = color_on_floor(tab, point.x, point.y)
  if r < 50 and g < 95 and r < g < b { return "dry" }
  if r > g and b > g { return "soap" }
  if r > g > b { return "mud" }
  if b > g > r + 50 { "water" } else { "faint" }
}

// A bare spot of each panel's paint, in meters ahead and to the right of the van's middle.
const spots = [
  ("Right tail", -1.87, 0.87), ("Left tail", -1.87, -0.87),
  ("Right wheel arch", -1.02, 0.87), ("Left wheel arch", -1.02, -0.87),
  ("Right sliding door", -0.17, 0.87), ("Left sliding door", -0.17, -0.87),
  ("Right cab door", 0.68, 0.87), ("Left cab door", 0.68, -0.87),
  ("Right wing", 1.53, 0.87), ("Left wing", 1.53, -0.87),
  ("Right headlight", 2.15, 0.62), ("Left headlight", 2.15, -0.62),
  ("Right back door", -2.3, 0.43), ("Left back door", -2.3, -0.43),
  ("Grille", 2.3, 0.0),
]

fn words_for(color: TestColor) -> Text {
  match (color.r, color.g, color.b) {
    (0x80, 0x56, 0x32) => "needs soap"
    (0xff, 0x8f, 0xd0) => "needs scrub"
    (0xff, 0xf0, 0xb3) => "needs rinse"
    (0x2c, 0xc4, 0xf5) => "clean"
    else => "not paint: {color}"
  }
}

// What the canvas shows on each panel of a van that stands so, in the strip's words, and sorted.
pub fn panels_on_canvas(tab: BrowserTab, van: Van) -> List<Text> {
  (sine, cosine) = (van.heading.sin(), van.heading.cos())
  seen = spots.map(((title, ahead, right)) => {
    point = van.position + xy(ahead * cosine - right * sine, ahead * sine + right * cosine)
    "{title}: {words_for(color_on_floor(tab, point.x, point.y))}"
  })

  seen.sorted()
}

fn keys_for(controls: Controls) -> List<Str> {
  var keys = List<Str>()
  if controls.pedal != 0 {
    keys.push(if controls.pedal > 0 { "up" } else { "down" })
  }

  if controls.steering != 0 {
    keys.push(if controls.steering > 0 { "right" } else { "left" })
  }

  if controls.handbrake { keys.push("space") }
  keys
}

// Presses the keys that the bay's demo would, until its moves run out.
pub fn drive_spotless(tab: BrowserTab, bay: Bay) {
  for move in 0..100 {
    keys = keys_for(demo.controls_at(bay, move * demo.ticks_a_move))
    if keys.is_empty() { return }
    hold_keys(tab, keys, 300ms)
  }
}

// These moves, in the demos' letters, leave Learner Lane at a slant. The van's right side is clean,
// and its left has all four stages. Like the demos, they hold only for today's handling.
pub const botched_wash = "EqqeqqwqswwwwqeqqewEqqqwqqwwwa"

pub fn drive(tab: BrowserTab, moves: Str) {
  for move in moves.bytes { hold_keys(tab, keys_for(demo.controls_for(move)), 300ms) }
}

// Where the same moves lead by the rules alone, with no page.
pub fn replay(bay: Bay, moves: Str) -> Run {
  var run = Run(bay)
  for move in moves.bytes {
    for _ in 0..demo.ticks_a_move { run.tick(demo.controls_for(move)) }
  }

  run
}
