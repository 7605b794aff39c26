import test_tabs { BrowserTab, css, wait }
import unicode
import ./driver { clock, drive, hold_keys, open_game, open_on_phone, panels_on_canvas, replay }
import ./driver { start_driving, start_driving_in }

with test_tabs

// What each layout types in the places of a US keyboard's letters and its semicolon.
const places = "QWERTYUIOPASDFGHJKL;ZXCVBNM"

// The places that restart, pause and mute, whether or not Caps Lock is on.
fn commands_on(layout: Str) -> List<Text> {
  expect layout.char_count() == places.size
  [Command.restart, :pause, :mute].map(command => {
    var found = "", at = 0
    for typed in layout.chars {
      place = Char(places[at])
      code = if place == ';' { "Semicolon" } else { "Key{place}" }
      expect command_of(code, unicode.upper("{typed}")) == command_of(code, "{typed}")
      if command_of(code, "{typed}") == command { found.push_char(place) }
      at += 1
    }

    found
  })
}

test commands_on {
  "qwertyuiopasdfghjkl;zxcvbnm" => ["R", "P", "M"]  // US
  "azertyuiopqsdfghjklmwxcvbn," => ["R", "P", ";"]  // French
  "',.pyfgcrlaoeuidhtns;qjkxbm" => ["O", "R", "M"]  // Dvorak
  "qwfpgjluy;arstdhneiozxcvbkm" => ["", "R", "M"]   // Colemak
  "qdrwbjfup;ashtgyneoizxmcvkl" => ["E", "O", "C"]  // Workman
  "йцукенгшщзфывапролджячсмить" => ["R", "P", "M"]  // Russian
  ";ςερτυθιοπασδφγηξκλ´ζχψωβνμ" => ["R", "P", "M"]  // Greek
}

test "only a character outside ASCII goes by its place" {
  expect command_of("KeyR", each("ı", "é", "๑", "لا")) == :restart
  expect command_of(each("KeyR", "KeyP", "KeyM"), each("Dead", "Unidentified", ",", "")) is none
  expect command_of(each("Escape", "CapsLock"), "Escape") == :escape
}

// Ahead, left, a drift to the right and then back, all on the dry floor of Back to Front.
const maneuver = "wwwqqEExxx"

fn expect_the_maneuver(tab: BrowserTab) {
  expect panels_on_canvas(tab, replay(:backward, maneuver).van)
    == tab.texts(css(".strip li")).sorted()
}

test "the arrows and W, A, S and D each drive the van as README.md says" {
  (up, left, down, right) = each(("up", "left", "down", "right"), ("w", "a", "s", "d"))
  tab = start_driving_in(:backward)
  hold_keys(tab, [up], 900ms)
  hold_keys(tab, [up, left], 600ms)
  hold_keys(tab, [up, right, "space"], 600ms)
  hold_keys(tab, [down], 900ms)
  expect_the_maneuver(tab)
}

fn hold_buttons(tab: BrowserTab, names: [Str], time: Duration) {
  for index, name in names { tab.finger_down(name, 20, 20, finger: index + 1) }
  wait(time)
  for index in 0..names.size { tab.finger_up(finger: index + 1) }
}

test "the touch buttons drive it the same way" {
  tab = open_on_phone(1280, 800)
  tab.tap(css("strong", text: "Back to Front"))
  tab.tap("Drive")
  hold_buttons(tab, ["Throttle"], 900ms)
  hold_buttons(tab, ["Throttle", "Steer left"], 600ms)
  hold_buttons(tab, ["Drift", "Steer right"], 600ms)
  hold_buttons(tab, ["Brake or reverse"], 900ms)
  expect_the_maneuver(tab)
}

test "a control stays held until the last of its keys is let go" {
  tab = start_driving_in(:backward)
  tab.key_down("w")
  hold_keys(tab, ["up"], 300ms)
  wait(900ms)
  expect panels_on_canvas(tab, replay(:backward, "wwww").van)
    == tab.texts(css(".strip li")).sorted()
}

const game_screens = [Screen.menu, :run, :pause, :report]

// These mean something to the game, to a button or to a dialog.
const commands = ["r", "m", "enter", "p", "escape"]

// Goes there from the start of a run, by the mouse. Space is held from the last moment of driving.
fn go_to(tab: BrowserTab, screen: Screen) {
  hold_keys(tab, ["up"], if screen == :report { 6.3s } else { 300ms })
  tab.key_down("space")
  wait(200ms)
  if screen is :menu | :pause { tab.click("Pause") }
  if screen == :menu { tab.click("All bays") }
  if screen == :run { tab.focus("Pause") }
  expect tab.is_visible(match screen {
    :menu => "Drive"
    :run => "Pause"
    :pause => "Keep driving"
    else => "Wash again"
  })
}

test "on every screen, a key that's still held from before does nothing more" {
  set_time_limit(2m)
  screen = each(game_screens)
  tab = start_driving()
  for key in commands {
    tab.key_down(key)
    if tab.is_visible("Keep driving") { tab.click("Keep driving") }
  }

  go_to(tab, screen)
  before = tab.screen()
  for key in commands[..] + ["space"] {
    tab.key_repeat(key)
    tab.key_up(key)
    expect (key, tab.screen()) == (key, before)
  }
}

test "on every screen, the browser's own shortcuts are left to it" {
  set_time_limit(2m)
  screen = each(game_screens)
  tab = start_driving()
  go_to(tab, screen)
  before = tab.screen()
  for modifier in ["ctrl", "alt", "meta"] {
    for letter in ["r", "p", "m"] {
      tab.press("{modifier}+{letter}")
      expect (modifier, letter, tab.screen()) == (modifier, letter, before)
    }
  }
}

test "P and M do nothing at the report, and nor do M, R and P on the menu" {
  set_time_limit(2m)
  tab = start_driving()
  hold_keys(tab, ["up"], 6.5s)
  for (keys, button) in [("p m", "Wash again"), ("escape", "Drive"), ("m r p", "Drive")] {
    for key in keys.words() {
      tab.press(key)
      expect (key, tab.is_visible(button), tab.stored(:local, "sound")) == (key, true, none)
    }
  }

  tab.click("Drive")
  expect tab.is_visible("Mute")
}

test "leaving the window makes a key that's held in the editor wait to be pressed again" {
  tab = open_game()
  tab.click("New")
  tab.key_down("right")
  tab.key_repeat("right")
  tab.hide()
  tab.show()
  tab.key_repeat("right")
  expect tab.value("X") == "5"
}

test "Enter and Space still press a button once, however long they're held" {
  key = each("enter", "space")
  tab = start_driving()
  tab.press_in("Pause", "enter")
  tab.key_down(key)
  tab.key_repeat(key)
  tab.key_up(key)
  expect not tab.is_visible("Keep driving") and tab.is_focused("Pause")
}

test "Tab reaches Restart in a run, where Space is the handbrake and Enter restarts" {
  tab = start_driving()
  tab.key_down("up")
  wait(1s)
  for button in ["Mute", "Restart"] {
    tab.press("tab")
    expect (button, tab.is_focused(button)) == (button, true)
  }

  hold_keys(tab, ["space"], 500ms)
  tab.key_up("up")
  expect clock(tab) == "1.50 s"
  tab.press("enter")
  expect clock(tab) == "0.00 s"
}

const tools = ["Mute", "Restart", "Pause"]

type Arrival = drive | trial | wash_again | click_on_hall

test "however a run began, Tab and Shift+Tab go round its three buttons in order" {
  set_time_limit(2m)
  arrival = each(Arrival.all)
  (key, order) = each(("tab", tools[..]), ("shift+tab", tools.reversed()[..]))
  tab = open_game()
  if arrival == :trial { tab.click("Copy") }
  tab.click(if arrival == :trial { "Try" } else { "Drive" })
  if arrival == :click_on_hall { tab.click(css("canvas")) }
  if arrival == :wash_again {
    hold_keys(tab, ["up"], 6.5s)
    tab.click("Wash again")
  }

  for button in order + order {
    tab.press(key)
    expect (button, tab.is_focused(button)) == (button, true)
  }
}

test "whichever button has the focus, the keys that drive only drive" {
  set_time_limit(2m)
  button = each(tools)
  tab = start_driving_in(:backward)
  tab.focus(button)
  drive(tab, maneuver)
  expect_the_maneuver(tab)

  // With a modifier, a key is left to the browser, which would take Space to press the button.
  before = tab.screen()
  for key in ["up", "left", "down", "right", "w", "a", "s", "d", "space"] {
    tab.press("ctrl+{key}")
    expect (key, tab.screen(), tab.is_focused(button)) == (key, before, true)
    tab.key_down(key)
    tab.key_down("alt")
    tab.key_repeat(key)
    tab.key_up(key)
    tab.key_up("alt")
    expect (key, tab.screen(), tab.is_focused(button)) == (key, before, true)
  }
}

test "Enter presses the focused button once, however long it's held" {
  (button, shown, time) = each(
    ("Mute", "Unmute", "2.00 s"),
    ("Restart", "Mute", "1.00 s"),
    ("Pause", "Keep driving", "1.00 s"),
  )

  tab = start_driving()
  hold_keys(tab, ["up"], 1s)
  tab.focus(button)
  tab.key_down("enter")
  hold_keys(tab, ["up"], 1s)
  for _ in 0..3 {
    tab.key_repeat("enter")
    expect tab.is_visible(shown) and clock(tab) == time
  }
}
