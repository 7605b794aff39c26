# Drift Through the Wash

This is a driving game for a browser. The machines in this car wash are fixed in odd places, so you
slide a muddy van round them until each of its fifteen panels has had soap, a brush and a rinse. At
the exit, an inspection gives your time, up to three stars, and a photo of each spot that you
missed. There are four bays, and you can build your own and send them to a friend.

## Wash a van

You need Stet and Node 22.15 or later. Run this in the project's folder:

    stet run

1. Open http://127.0.0.1:8080. The menu plays a spotless run of the chosen bay, Learner Lane.
2. Press Drive, and hold ↑. The van goes through the pink soap, between the brushes and through the
   blue rinse, while the strip below the hall shows what each panel needs next.
3. At the exit, the report says "You missed 3 spots" and "6.34 s", and gives one star. The brushes
   never touched the grille or the back doors.
4. Press R to try again, and this time swing the van's nose and tail into the brushes.

| To | Press |
|-|-|
| Drive, brake and reverse | ↑ ↓, or W and S |
| Steer | ← →, or A and D |
| Pull the handbrake | Space. Hold it with throttle and steering to pirouette |
| Restart, pause or mute | R, P or M |

A touch screen gets buttons, where Drift is the throttle and the handbrake at once.

## The rules

Each group of rules ends with what the compiler has proved for every input. Every other rule is only
tested, and so is the work around a proof, which the group names.

### Washing

**A panel becomes clean only after soap, scrubbing and rinsing, in that order.** Each panel has one
meter, which starts at 0 in each stage.

| For each tick, or 0.01 s, of | The meter |
|-|-|
| Help: the step that the panel needs next | gains 5. At 60, the panel moves on a stage |
| Harm: mud on a soapy or clean panel, or water on soap that hasn't been scrubbed in | loses 1. At -60, the panel is muddy again |
| Water on a clean panel | gains 5, up to 0 and no further |
| Anything else, or nothing | stays where it is |

So a step takes 0.12 s from 0 and never more than 0.24 s, and harm takes 0.6 s from 0 and never more
than 1.19 s. Each nozzle that wets a panel counts by itself, but more jets from one nozzle, or a
second brush, add nothing.

A panel has a warning exactly when its meter is below 0. The strip shows that as a red frame, and as
a gauge of the way to -60, which a screen reader finds as a named meter. The panel keeps its stage's
look, and a clean one still passes. Under many nozzles, a warning can be too brief to see.

- **Proved:** The order, the meter, the times and the warnings are as above, so 0.24 s of each step
  in turn cleans any panel. In every tick of a run, each panel gets the treatment of each machine
  that reaches it, and no other.
- Finding the panels that a brush touches is only tested, as is what the strip and the canvas show.

### Spray

**Spray reaches only the panels that face it with nothing in between.** A nozzle throws thirteen
jets, and a panel that lies between two of them stays dry, as it can at a glancing angle or far out
in a wide fan. Walls, pillars, brushes, nozzles' posts and spouts, and the van itself all stop a
jet, apart from a spout that ends at the jet's own mouth. A nozzle whose mouth is buried throws
nothing.

- **Proved:** In every tick, a jet ends at the first of those things that it meets. It wets a panel
  only if that faces it, is in reach and has none of them in the way. It does wet such a panel,
  unless it lands just on the seam between two.
- The geometry that those proofs share with the code is only tested, against walking along each jet.
  It says where things are, how a fan spreads, which way a panel faces and how far a jet goes.

### Driving

**Lather loosens the tires.** Soapy panels drip it, and soap pools under its jets. Water and mud
sluice it away, and a full tile drains by itself in 45 s.

**The van stays out of walls, pillars, nozzles and brushes' shafts.** It bounces off them, or stops
dead if brushes have flung it too fast to bounce. Where it's wedged, it stays put until it's driven
out, and a bay of your own may trap it until you restart. A spout stops the van 20 cm from the
mouth, so a panel that's pressed against it in line with the jets gets wet.

- **Proved:** A tile's grip falls in step with its lather, to three tenths of a dry floor's. A tick
  never takes a van that's clear of those things more than 5 cm into one, and never gets a mouth
  inside it. Those two are checked on every tick, and a move that fails is undone.
- The handling, where lather goes, and that each bay starts the van clear are only tested. So is the
  measure of those 5 cm, in tight spots and in crashes at up to 100 m/s. Driving a wedged van out is
  tested in just one place.

### The inspection and the score

The clock and the machines start at the first touch of the pedal, and stop once the van is out.
**The inspection counts exactly the panels still shown as dirty or soapy.** Three misses or fewer
earn one star, a spotless van two, and a spotless one within par three. A bay's record is its
cleanest run, and of those the fastest.

- **Proved:** Each tick of a run adds one to the clock, and a tick before or after it changes
  nothing. The page finishes no run before the van is out. The inspection lists and counts each
  missed panel once, and the stars are as above. A better run always replaces its bay's record, and
  no other run does.
- The exit's place is only tested. So are the clock's pace, that the strip, the canvas and the
  photos agree, that the page saves each finished run and no demo, and that each built-in bay can be
  washed spotless within its par.

### Keys, taps and sound

| On this screen | The keys are |
|-|-|
| A run or a trial | Those above, and Escape to pause. Tab and Shift+Tab go round Mute, Restart and Pause, and Enter presses the one that has the focus |
| The pause | P or Escape to drive on, R and M |
| The report | R, and Escape to leave |
| The editor, outside its fields | The arrows to move what's selected, and Delete or Backspace to remove a piece |

Any other key, or one with Ctrl, Alt or Meta, is left to the browser.

**A key that drives never restarts, pauses or mutes,** whatever has the focus in a run. Space is
only the handbrake there, though it presses a button in the pause and the report. W, A, S and D go
by their place on the keyboard. Any other key goes by its letter, or by its place on a US keyboard
if it types a character outside ASCII. So a layout that has r, p or m in a driving place needs the
button instead, as Colemak does for Restart.

**Holding Enter, Escape, R, P, M, Delete or Backspace counts as one press,** outside the editor's
fields. A key that's still held from a trial does nothing in the editor, even in a field, until it's
pressed again.

On a touch screen, the report's buttons ignore taps for their first 0.7 s. After a tap or a click on
"Back to editor", the editor ignores another within 40 pixels of it for half a second, though keys
and presses elsewhere work at once.

**Muting silences the game,** and is remembered, even from a trial.

- **Proved:** An arrow, Space or a key in the place of W, A, S or D never counts as R, P or M,
  whatever it types. While the game is muted, a tick plays nothing.
- What each screen does with a key is only tested, as are seven keyboard layouts, and that muting
  stops what was already sounding. Nobody has listened to the sound.

### Screen sizes

**The game fits any screen from 320 by 480 pixels upright, and from 480 by 300 sideways.** In a run
or a trial, the hall is at least 150 pixels high. It, the whole strip and every button are in view
without scrolling, and no button lies over another. The menu may scroll, and its hall is at least
120 pixels high however many bays are saved. The report's buttons stay in view and never lie over a
photo. The photos may scroll, but three fit whole at 800 by 370.

All of that is only tested, the photos at four sizes and the rest at some sixty. The editor and its
trials are tested by touch at 800 by 370 and 390 by 800.

### Building a bay

My bays holds up to 12 bays of your own. New begins one as an empty hall, and Copy as a copy of the
chosen bay. Its name has 1 to 24 Unicode code points, once spaces at either end are dropped.

| A bay has | Within |
|-|-|
| Up to 24 pieces, which may overlap, and the van's start | A half-meter grid, from (0, 0) to (52, 24) |
| Nozzles | An aim in whole degrees, clockwise from east. A spread of 30° to 90°. A reach of 4 to 14 m |
| Brushes | A radius of 1.5 to 3 m |
| Pillars | A radius of 0.5 to 2 m |
| Walls | Ends at least 1 m apart |
| The door's middle | 4 to 20 m down the east wall, on the grid |

Reaches and radii go in steps of 5 cm. The van must start inside the hall, clear of its walls and of
every piece, though its nose may be in the doorway, short of the line. **No bay outside these limits
is driven.** Save and Try refuse it with the reason, and a link to it gets a message.

Select a piece, the van or the door with a click or a tap, or from the list, which also reaches a
hidden piece. Drag it to move it, and adjust it with its sliders and fields, or with the pink
handles on a wall's ends and a nozzle's aim. The bin removes a piece, but never the van or the door.

**A typed number ends up as the nearest that's allowed, on the piece that it was typed for,**
however the field is left. The piece follows at each key, and an aim goes round, so -90 is 270. A
field that's left with no number goes back to what it held before the typing began, or at the last
Enter.

- **Proved:** There are never more than 12 bays. Setting a number keeps it within its limits, and
  changes no other. The limits are those of the type `Design`, and are checked whenever one is made
  from the editor, a link or saved text. A run begins only in a Design or a built-in bay.
- The geometry that says what touches the van is only tested, as is that the type's limits are the
  table's, that a number is the nearest, and that the fields set it.

### Trials

Try drives the bay as it stands in the editor, named or not, and even if My bays is full. **The same
moves give the same wash and time in a trial as in the saved bay,** but a trial has no par and no
Share. Restart and "Wash again" begin another, and "Back to editor" or leaving the report ends it.

**A trial loses nothing from the editor, and nothing is kept until Save.** The name, the pieces and
the selection are as they were left. Cancel discards the edit and its trials, and leaves the same
bay chosen as before.

- **Proved:** A trial and a run in a saved bay of the same layout begin exactly alike, and a trial
  earns two stars at most. The step that records a run in one of My bays is never taken in a trial.
- It's only tested that the page then drives the two alike, and that a trial isn't saved in some
  other way.

### Records and pars in My bays

A bay is a draft, with no par and no Share, until it's washed spotless. Its par is then its best
time, rounded up to a second. A bay from a link keeps its sender's par instead.

**A record, a par or a trial belongs to the layout that it was earned in.** Layouts are the same if
their start, door and pieces are, in whatever order the pieces were added and whichever way round a
wall was drawn. The editor shows the best finished trial of the layout as it stands, and a trial's
report says "New best" if it beats an earlier one of that layout.

Saving a changed layout clears the record and the par, after a warning if there's either to lose.
Save then enters the trial that's shown like any other run, whether or not the layout has changed.
The warning says that the bay will be a draft only if it will. Deleting a bay asks first too.

- **Proved:** The par, a layout's best trial and what a save keeps, clears and enters are as above.
  Layouts that count as the same put the same machines in the hall. The page asks to clear a record
  or delete a bay only after you've said yes in a dialog.
- Deciding which layouts are the same is only tested, as is that the page enters each finished trial
  and saves this edit's.

### Links

**A link gives exactly the bay that was shared,** with its name, layout and par. Opening it adds
that bay and chooses it. If My bays has the layout already, it only chooses that bay, whose own par
stays, and otherwise it's refused if there are 12. The link is then taken out of the address, so a
reload doesn't open it again. One that's pasted in during an edit or its trials waits until the edit
is over.

- **Proved:** A draft has no link, any other bay's reads back as that bay, and opening one adds,
  chooses or refuses as above.
- It's only tested that a link with a letter changed or its end cut off is refused. The checksum is
  against accidents, and anyone can forge a par.

### Saved data and other tabs

The browser keeps your bays and records. **Nothing that happens to one bay alters another, and nor
does a link.** A saved record that's unreadable, or has misses outside 0 to 15 or a time of zero or
less, counts as none, and its bay stays. A saved bay that's unreadable or outside the limits is left
out. It's dropped, without asking, the next time that My bays changes, even by a new record.

**Two tabs keep each other's bays and records,** unless they save within a few milliseconds of each
other. If both edit one bay, the later save wins, even if it only changes the name. Saving an edit
of a bay that another tab has deleted adds it again. A run in a layout that another tab has since
changed or deleted gets its report, but earns no record or par, so in a draft it gets two stars at
most. Restarting then drives the bay as it's now saved.

- **Proved:** Saving, deleting, entering a run and opening a link leave every other bay as it was. A
  run counts only if its bay still has the layout that it's entered with. Once a built-in bay's
  record has been read, it's ignored only if it's impossible.
- The proofs about My bays say what each change does to the list. It's only tested that the page
  asks for the right change, with the layout that a run began in, and that the list is stored and
  read back, even with damage or two tabs.

## Known limits

- The game has been tried only in Chromium, with touch emulated, and Stet's pages are experimental.
- The editor is cramped at 480 by 300. In a window about 800 by 600, the hall can jump to and fro
  while a drag brings up a message.
- The editor has no undo. Ctrl+Z erases the name, a double click on the bin removes two pieces, and
  a reload loses the edit without a warning.
- A piece that's deleted during a drag comes back, and Delete and Backspace remove nothing while the
  list or a slider has the focus.
- A wall's X and Y move only one of its ends.
- A brush scrubs through a wall.
- After R with ↑ still held, the van sits still until the key repeats or is pressed again.
- Pause, Restart and Mute ignore a tap while another thumb holds the throttle, and a thumb that
  slides from ← to → goes on steering left.
- Of two links that are pasted in during one edit, only the second opens.
- A shared link includes any query that was in the page's address, such as `?fbclid=…`.
- If storage is full or blocked, the notice can cover the report's "All bays" on a sideways phone,
  until it's dismissed.

## The code

    stet run --watch    # serves the page, and follows your changes
    stet prove
    stet test           # the page's tests need Chromium
    stet test --scripts # adds those in test/, which need Python 3.10 too
    stet release        # writes the site to site/dist

| In site/src | You'll find |
|-|-|
| rules/ | The whole simulation, with no vars or views. run.stet puts a tick together from motion, fans, washing and lather |
| game.stet | The run that's on the screen |
| editing.stet | All that an edit holds, and what a trial, Save and Cancel keep |
| keys.stet | One table of what each key does on each screen, and whether it's cancelled |
| input.stet, my_bays.stet, sound.stet | The held controls, the saved bays and the sound |
| paint/, views/ | The canvas, and the rest of the page. site/style.css has a section for each part |
| driver.tests | The helpers that the page's tests share |

A player's bay is a `Plan`, which the editor changes as a `Sketch`, and which is saved on the
`Shelf` or sent in a link once it's a `Design`. saved/ has a copy of the geometry that decides that,
so `stet check` stops a change to the van's shape that could lose someone's bay.

Spec functions, claims and the tests' own geometry restate the code on purpose, so that a slip is
caught. Don't merge them with it. A few indexes, sums and ranges are checked only at run time, and
would panic if they failed. `stet check -v` lists them. No test looks at how the wheels or the duck
are drawn.

The scripts in test/ drive Chromium themselves, since a page test can't change the keyboard's
layout, see that a key was cancelled, refuse to copy, hear sound or run in real time.
test/largest_bay.py prints how many frames a run among 24 nozzles takes.

The demos in rules/demo.stet are key presses that a search found, and the search isn't kept here. A
change to the handling or a layout needs new ones, and their test will say so. The same goes for
`botched_wash` in driver.tests, `into_the_mud` in strip.tests and the drive to the pillar in
motion.tests.

The page uses Stet's look, icons, widgets/dialog and extra/gestures, and leaves out these parts:

- widgets/shortcuts reports only presses, and driving needs to know when a key is let go.
- extra/zoomable doesn't suit an editor that shows the whole hall, and whose drags and arrow keys
  move pieces.
- widgets/toasts would lie over the driving buttons, since a refused link's message has to stay
  until it's read.
- widgets/tabs and widgets/menus aren't needed, since both kinds of bay show at once, and a
  `<select>` shows the editor's list best on a phone.
