// What a key does on each screen, and whether it's cancelled. Every key handler comes here.
import ./editing
import ./game
import ./input { Control }
import ./sound
import ./views/bars { tab_to_next_tool }

// A `field` is one of the editor's text fields or sliders, or its list.
pub type Screen = menu | run | pause | report | share | editor | field

// A `left_over` key is repeating in the editor, but is held from before, as from a trial. A
// `shortcut` has Ctrl, Alt or Meta.
type Stroke = fresh | repeat | left_over | shortcut

type Effect =
  | drive(Control)
  | restart
  | pause
  | resume
  | mute
  | next_tool
  | shift(across: Int, down: Int)
  | remove
  | nothing

// Unless a key is cancelled, the browser goes on to do what it would on any page. That's how Enter
// and Space press a button, Escape closes a dialog, and a field takes what's typed.
type Ending = cancel | pass

// The first row that matches wins, and `key` is what the key types. The menu and the Share dialog
// have no rows of their own.
table response(
  screen: Screen,
  stroke: Stroke,
  control: Control?,
  command: Command?,
  key: Str,
) -> (Effect, Ending) {
  _       | :left_over | _          | _              | _            => (:nothing, :cancel)
  _       | :shortcut  | _          | _              | _            => (:nothing, :pass)
  :field  | _          | _          | _              | _            => (:nothing, :pass)

  :run    | _          | some(held) | _              | _            => (:drive(held), :cancel)
  :run    | :fresh     | _          | some(:restart) | _            => (:restart, :cancel)
  :run    | :fresh     | _          | some(:pause)   | _            => (:pause, :cancel)
  :run    | :fresh     | _          | some(:escape)  | _            => (:pause, :cancel)
  :run    | :fresh     | _          | some(:mute)    | _            => (:mute, :cancel)
  :run    | :repeat    | _          | some(_)        | _            => (:nothing, :cancel)
  :run    | _          | _          | _              | "Tab"        => (:next_tool, :cancel)

  :pause  | :fresh     | _          | some(:restart) | _            => (:restart, :pass)
  :pause  | :fresh     | _          | some(:pause)   | _            => (:resume, :pass)
  :pause  | :fresh     | _          | some(:mute)    | _            => (:mute, :pass)

  :report | :fresh     | _          | some(:restart) | _            => (:restart, :pass)

  :editor | _          | _          | _              | "ArrowLeft"  => (:shift(-1, 0), :cancel)
  :editor | _          | _          | _              | "ArrowRight" => (:shift(1, 0), :cancel)
  :editor | _          | _          | _              | "ArrowUp"    => (:shift(0, -1), :cancel)
  :editor | _          | _          | _              | "ArrowDown"  => (:shift(0, 1), :cancel)
  :editor | :fresh     | _          | _              | "Delete"     => (:remove, :cancel)
  :editor | :fresh     | _          | _              | "Backspace"  => (:remove, :cancel)
  :editor | :repeat    | _          | _              | "Delete"     => (:nothing, :cancel)
  :editor | :repeat    | _          | _              | "Backspace"  => (:nothing, :cancel)

  // The browser would take these to press the focused button again, or to close a dialog.
  _       | :repeat    | _          | _              | "Enter"      => (:nothing, :cancel)
  _       | :repeat    | _          | _              | " "          => (:nothing, :cancel)
  _       | :repeat    | _          | _              | "Escape"     => (:nothing, :cancel)
  _       | _          | _          | _              | _            => (:nothing, :pass)
}

// Keys go by where they are, so W, A, S and D keep their shape on any layout.
table control_of(code: Str) -> Control? {
  "ArrowUp" or "KeyW"    => :throttle
  "ArrowDown" or "KeyS"  => :brake
  "ArrowLeft" or "KeyA"  => :left
  "ArrowRight" or "KeyD" => :right
  "Space"                => :handbrake
  else                   => none
}

// Escape isn't `pause`, since a dialog hears it by itself.
type Command = restart | pause | mute | escape

table command_named(name: Str) -> Command? {
  "r" or "R" => :restart
  "p" or "P" => :pause
  "m" or "M" => :mute
  "Escape"   => :escape
  else       => none
}

// `code` is the key's place, and `key` is what it types.
fn command_of(code: Str, key: Str) -> Command? {
  // On no layout does a key that drives also restart, pause or mute.
  claim if code is "KeyW" | "KeyA" | "KeyS" | "KeyD" { result is none }
  claim if code is "ArrowUp" | "ArrowLeft" | "ArrowDown" | "ArrowRight" | "Space" { result is none }

  if control_of(code) is not none { return none }

  // A letter's code is "Key" and then what that place types on a US keyboard.
  command_named(if key.is_ascii() { key } else { try code.strip_prefix("Key") })
}

var pressed_in_editor = Set<Text>()

// After this, a key that's still held is left over until it's pressed again.
pub fn forget_presses() { @pressed_in_editor.clear() }

fn stroke_of(screen: Screen, event: KeyEvent) -> Stroke {
  if event.repeat and screen.is_in_editor() and not @pressed_in_editor.has(event.code) {
    :left_over
  } else if event.ctrl or event.alt or event.meta {
    :shortcut
  } else if event.repeat {
    :repeat
  } else {
    :fresh
  }
}

fn Screen.is_in_editor(self) -> Bool { self is :editor | :field }

pub fn press(screen: Screen, event: KeyEvent) {
  KeyEvent { code, key, .. } = event
  if screen.is_in_editor() and not event.repeat { @pressed_in_editor.add(code) }
  (effect, ending) =
    response(screen, stroke_of(screen, event), control_of(code), command_of(code, key), key)

  match effect {
    :drive(control) => input.hold(code, control)
    :restart => game.start(game.venue)
    :pause => game.pause()
    :resume => game.resume()
    :mute => sound.toggle()
    :next_tool => tab_to_next_tool(event.shift)
    :shift(across, down) => editing.shift_selected(across, down)
    :remove => editing.remove_selected()
    :nothing => {}
  }

  if ending == :cancel { event.prevent_default() }
}

pub fn release(screen: Screen, event: KeyEvent) {
  input.release(event.code)

  // Space would press the focused button now, if a modifier had left it to the browser.
  if screen == :run and event.code == "Space" { event.prevent_default() }
}
