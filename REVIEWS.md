# Reviews

## 2027-01-09, at 5a82c2b

I drove the built page in Chromium by mouse, keyboard and emulated touch, at 1280x800, 800x370,
390x800 and 360x640. I tried odd numbers in the editor's fields, held keys, double clicks and taps,
leaving a trial by its pause and its report, links with odd names and pars, links pasted in during a
run and a trial, two tabs editing one bay, saved text cut short, and full storage. Through the rules
alone, I ran 8,000 random drives in the built-in bays and 700 in random ones, and 16,000 layouts meant
to wedge the van. No random drive left the hall except by the door, and nothing panicked.

### Bugs

**1. A typed number is lost, or only its first digit is kept, if another piece is clicked next.**

- Input: copy Learner Lane, click the brush at (27, 15), and type `25` over its Y. Click the brush at
  (27, 9), name the bay and save it.
- Right answer: the first brush is at (27, 24). README.md says "A typed number becomes the nearest
  that's allowed", and it does after Tab, Try or a click on bare floor.
- What it did: the brush is saved at (27, 2), on the other side of the hall, with no message. A tap
  does the same at 390x800. Likewise an X of `60` gives 6 for 52, an X of `20.3` gives 20 for 20.5,
  and a brush's radius of `4` stays 2 and doesn't become 3.

**2. Tab does nothing during a run or a trial, so the keyboard can't reach the Restart button.**

- Input: press Drive or Try, and then Tab or Shift+Tab.
- Right answer: the focus goes to Mute, Restart and Pause. README.md says that Colemak has no key for
  Restart "and needs the button", and the ticket says that a trial works by keyboard alone.
- What it did: the focus never moves. The pause has no Restart either, so on Colemak the keyboard can
  restart only by leaving the run or finishing it. The page also cancels F5, F11 and F12 while
  driving, though it has no use for them, and leaves F11 alone on the menu.

**3. A piece that's deleted during a drag comes back.**

- Input: copy Learner Lane, and drag the brush at (27, 9). With the mouse button still down, press
  Delete, move the mouse a little more, and let go.
- Right answer: the brush is gone, since README.md says that Delete removes a piece.
- What it did: the count fell to "5 of 24", and then the brush was back, with "6 of 24".

### For the owner to decide

I saw each of these. They may be what's wanted, but could hurt a player.

- **A double tap on "Back to editor" can change the bay.** At 800x370, copy Learner Lane, select the
  upper soap, finish a trial, and tap twice on the right end of that button. The second tap lands on
  a slider, so the reach goes from 8 to 5.9 m and the best trial is hidden. There's no undo. At
  360x640, two taps in the button's middle moved the nozzle 2.5 m.
- **A reload during an edit loses the edit and its trials,** with no warning.
- **Renaming a bay can undo another tab's edit.** Open a bay for editing, save a pillar in it from a
  second tab, and then save just a new name in the first. The pillar goes, with no warning.
- **Of two links that are pasted in during one edit, only the second opens,** and nothing says so.
- **A friend's better par doesn't arrive.** With a bay whose par is 9 s, a link to the same layout
  with a par of 7 s chooses that bay, leaves the 9 s, and says nothing.
- **A damaged bay vanishes without a message.** Finishing a run in another of My bays is enough to
  drop it. Its text is then only under the storage key `bays.replaced`.
- **A panel can face the spray squarely, in the drawn mist, and stay dry.** Put a soap nozzle at
  (20, 1.5), with aim 90°, spread 90° and reach 14 m, and the van at (20, 14.5). Hold the handbrake and
  tap the throttle. After 3 s the left cab door is still muddy, between two soaped panels.
- **Spray passes through another nozzle's spout,** which is drawn solid and stops the van. SPEC.md says
  "with nothing in between". With the van at (20, 12), the middle jet of a nozzle at (20, 5), aimed at
  90°, wets it through the spout of one at (20, 8) that's aimed at 0°. I saw this in the rules alone.
- **A player's own bay can trap the van until Restart.** It happened in one of the 700 random bays,
  and in no built-in one. The van ended at (20, 18.8), by a brush and the ends of two walls, and 60
  random tries of about 10 s each moved it 34 cm at most. I saw this in the rules alone too. Here are
  the `Plan`, and the moves in the demos' letters:

      {"start":{"x":8,"y":24},"door":24,"pieces":[{"nozzle":[{"x":44,"y":21},"soap",91,56,160]},
      {"wall":[{"x":39,"y":21},{"x":52,"y":26}]},{"pillar":[{"x":52,"y":47},39]},
      {"nozzle":[{"x":51,"y":7},"soap",93,56,160]},{"nozzle":[{"x":22,"y":6},"soap",92,56,160]},
      {"nozzle":[{"x":46,"y":1},"soap",296,56,160]},{"wall":[{"x":14,"y":18},{"x":35,"y":35}]},
      {"nozzle":[{"x":41,"y":30},"soap",288,56,160]},{"wall":[{"x":17,"y":26},{"x":23,"y":11}]},
      {"wall":[{"x":47,"y":40},{"x":35,"y":5}]},{"brush":[{"x":41,"y":44},"clockwise",44]},
      {"pillar":[{"x":27,"y":7},26]}]}

      QQQQQQeeeeeccccccwwwwwwEEEEEeeeeQQqqqqqccwwEQQQQQxxqqqqwwwqqqccccceeeeeeqqqqqQQQ

## 2027-01-09, second review, at f8d8c9a

The code is as it was, so the three bugs above are still open. I looked where that review didn't. In
Chromium, I tried the released page at some twenty other sizes, two fingers at once, turning the phone
with a finger down, editing a number in place, and drags that bring up a message. I also tried
blocked storage, plain http, the Back button, names with line separators and emoji, a dozen trials in
a row, and a processor slowed six times. All four demos end spotless in the browser. Through the
rules alone, I drove about 8,000 bays of 24 brushes stacked on one to three spots. The van never left
the hall except by the door, and nothing panicked. Touch was emulated.

### Bugs

**1. On a sideways phone less than 640 pixels wide, the game can't be played.**

- Input: by touch at 568x320, copy Learner Lane and press Try.
- Right answer: the hall, the driving buttons and Pause are in view. The ticket says that a trial
  works "on a phone held either way", and the report's own test uses this size.
- What it did: the hall has no height, and the strip fills the screen. The throttle is above the top
  of the page, where no scrolling reaches it. Drift and the brake lie over Mute, Restart and Pause, so
  a tap on Pause reverses the van. Getting back to the unsaved edit takes turning the phone upright.
  The hall is gone at 592x336 too, and after Drive at 639x360, but it's there at 640x360. A desktop
  window of 633x330 has none either.

**2. On a short upright phone, a new player's menu has no demo.**

- Input: with nothing saved, open the page by touch at 375x553, 360x560 or 320x568.
- Right answer: the hall shows, since README.md says "The menu plays a spotless run of the chosen one".
- What it did: the hall has no height, so "Demo:" is followed by the strip alone, and no bay can be
  seen before it's driven. At 360x640 the hall is 58 pixels high. It appears once My bays has a bay.

**3. In a narrow window, the hall and what's dragged jump to and fro under a steady mouse.**

- Input: at 800x600, copy Learner Lane, and drag the van straight up to (4, 1), against the wall. With
  the button still down, move the mouse a pixel left and right.
- Right answer: the hall holds still and the van stays at (4, 1), as they do at 900x600.
- What it did: at every move, the hall jumps and Y goes 1, 2.5, 1, 2.5, while the message about the
  van comes and goes. So where the van is dropped is luck. I saw it at widths from 780 to 840.

### For the owner to decide

I saw each of these in Chromium.

- **A double click on the bin removes two pieces,** and there's no undo. In a copy of Learner Lane,
  select the lower soap and double-click the bin. Both soaps go.
- **Ctrl+Z in the editor erases the name.** Type a name, click a brush, press Delete and then Ctrl+Z.
  The brush stays gone, and the name is empty.
- **Emptying a field leaves its first digit.** Backspace twice over a brush's X of 27, and press Tab.
  The brush is at 2.
- **Delete and Backspace do nothing just after a piece is chosen from the list,** which is the way to
  reach a hidden one. Nor does Delete after a slider is used. The bin works.
- **A wall's X stretches it,** though README.md gives X and Y as a way to move a piece. Typing 40 for a
  new wall from (23, 12) to (29, 12) leaves its other end at 29.
- **Pause, Restart and Mute ignore a tap while the other thumb holds the throttle.** And a thumb that
  slides from ← to → goes on steering left.
- **After R with ↑ still held, the van sits still** until the keyboard repeats ↑ or it's pressed again.
- **A brush scrubs through a wall.** Take a soap nozzle at (13, 6) aimed at 90°, a counterclockwise
  brush of radius 3 m at (27, 9) and a wall from (20, 10) to (35, 10), and hold ↑. The van's left side
  is scrubbed from the wall's other side.
- **When storage is full or blocked, the notice covers most of the report's "All bays"** at 800x370,
  until it's dismissed.
- **Share passes on the address's query.** A page that was opened at `?fbclid=…` puts that in its links.
