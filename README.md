# Drift Through the Wash

A driving game on a 2D canvas. The machines in this car wash are fixed in odd places, so you slide
a muddy van round them until each of its fifteen panels has had soap, a brush and a rinse. Lather
drips on the floor and loosens the tires. At the exit, an inspection gives your time, up to three
stars, and a photo of each spot that you missed.

There are four bays. The menu plays a spotless run of the chosen one, and the browser keeps your best.
You can also build bays of your own, and send them to a friend (see My bays).

| To | Press |
|-|-|
| Drive, brake and reverse | ↑ ↓, or W and S |
| Steer | ← →, or A and D |
| Pull the handbrake | Space. Hold it with throttle and steering to pirouette |
| Restart, pause or mute | R, P or M |

Escape pauses too. In a run or a trial, Tab and Shift+Tab go round the Mute, Restart and Pause
buttons, and Enter presses the one that has the focus. Holding Enter, Escape, R, P or M counts as
one press. Keys that the game has no use for, and keys with Ctrl, Alt or Meta, are left to the
browser. M works in a pause too, and R in a pause and at the inspection.

W, A, S and D go by their place on the keyboard, and a key in one of those places is never R, P or
M. Any other key goes by its letter, or by its place on a US keyboard if it types a character
outside ASCII. So a layout that has r, p or m in a driving place has no key for it, and needs the
button. On Colemak, that's Restart.

A touch screen gets buttons, where Drift is the throttle and the handbrake at once. There, the
inspection's buttons ignore taps for their first 0.7 s, since a thumb may still be driving. On any
screen they stay in view and never lie over a photo. The photos may scroll, but three fit whole at
800 by 370.

The game fits any screen from 320 by 480 pixels upright, and from 480 by 300 sideways. In a run or a
trial, the hall is at least 150 pixels high. It, all fifteen panels of the strip and every button are
in view without scrolling, and no button lies over another. The menu may scroll, and its hall is at
least 120 pixels high however many bays are saved. That's only tested, at some sixty sizes.

It's written in Stet, whose pages are experimental, and it has been tried only in Chromium.

    stet run --watch    # serves the page, and needs Node 22.15 or later
    stet prove
    stet test           # the page's tests need Chromium
    stet test --scripts # adds those in test/, which need Python 3.10 too
    stet release        # writes the site to site/dist

## The rules, and how they're checked

**A panel becomes clean only after soap, scrubbing and rinsing, in that order.** Each panel has one
meter, which help raises and harm lowers, and which starts at 0 in each stage.

| For each 0.01 s of | The meter |
|-|-|
| Help: the step that the panel needs next | gains 5. At 60, the panel moves on a stage |
| Harm: mud on a soapy or clean panel, or water on soap that hasn't been scrubbed in | loses 1. At -60, the panel is muddy again |
| Water on a clean panel | gains 5, up to 0 and no further |
| Anything else, or nothing | stays where it is |

So from 0, a step takes 0.12 s and harm takes 0.6 s. After harm, a step can take up to 0.24 s, and
part of a step can put off harm for up to 1.19 s. Splashes of mud add up on a clean panel until
water takes them off, which needs 0.12 s at most. Each nozzle that wets a panel counts by itself, so
two at once work twice as fast. More jets from one nozzle, or a second brush, add nothing.

- Proved: a clean panel has had those three treatments in that order since it last turned muddy.
  Only mud or an early rinse sets it back. The meter and the times are as above, and 0.24 s each of
  soap, scrubbing and rinsing, with nothing else, cleans a panel whatever has happened to it.
  However long a clean panel has stood in water, 0.6 s of mud spoils it.
- Proved: no machine does anything until the first touch of the pedal. Then, in every tick of 0.01 s,
  each panel gets the treatment of each machine that reaches it, and no other. So it's soaped only
  in soap, scrubbed only at a brush and cleaned only in water, and only a mud nozzle spoils a clean one.
- Only tested: which panels a brush touches, and that the canvas shows each machine where it
  stands and each nozzle's spray in its own liquid's color.

**A panel has a warning exactly when its meter is below 0,** at any stage. On the strip, that's a red
frame and a gauge, which is filled by the meter's share of the way to -60. A screen reader finds it
as a named meter. The panel keeps its stage's look, and a clean one with a warning still passes.

- Proved: a warning is there just then and gives that share, and a panel never turns muddy again
  until its meter has fallen all the way. Under many nozzles, that can be too quick to see.
- Only tested: that the strip draws those warnings and names them. They're read back after each move
  of two drives, and at the exit of two more.

**Spray reaches only the panels that face it with nothing in between.** A nozzle throws thirteen
jets. Walls, pillars, brushes, other nozzles' posts and spouts, and the van itself all stop them. A
spout doesn't stop its own jets, or those of a nozzle whose mouth is on the same spot. Only the jets
count, so a panel that lies between two of them stays dry. That can happen at a glancing angle, or
far out in a wide fan.

- Proved of every tick of a run: a jet ends at the first of those things that it meets. It wets a
  panel only if the panel faces it, is in reach, and has none of them in the way. It does wet such a
  panel, unless it lands just on the seam between two.
- Only tested: the geometry that those proofs share with the code, which says where the panels, the
  posts, the spouts and the hall's own walls are, how a fan spreads, which way a panel faces and how
  far a jet goes before it meets something. It's compared with walking along each jet in generated
  scenes. That the spray is drawn no further than its jets go is only tested too.

**The inspection counts exactly the panels still shown as dirty or soapy.**

- Proved: its list has each muddy or soapy panel once and no other, and its count is that list's
  size. Once the van is out, a tick changes nothing.
- Only tested: where the exit is, and that the strip, the van on the canvas and the photos show
  those same states. They're read back after a wash that leaves the van at a slant with all four
  stages on it. The strip and the photos are also read with all fifteen missed.

**Lather loosens the tires.** Soapy panels drip it, and soap pools under its jets. Water and mud
sluice it away, and a full tile drains by itself in 45 s.

- Proved: a tile's grip falls in step with its lather, from a dry floor's to three tenths of that.
- Only tested: where lather comes and goes, which tile each axle is on, what less grip does to the
  handling, and that lather is drawn where it lies.

**The van stays out of walls, pillars, nozzles and brushes' shafts.** It bounces off them, and where
it's wedged, it stays put until it's driven out. A nozzle's spout stops the van 20 cm from its
mouth, where the jets start, so a panel that's pressed against it in their line gets wet. Rows of
brushes can fling the van too fast to bounce, and then what it hits stops it dead.

- Proved: a tick never takes a van that's clear of them more than 5 cm into one, and never gets a
  nozzle's mouth inside the van. Both are checked on every tick, and a move that fails is undone.
- Only tested: the geometry that measures those 5 cm, which is compared with walking round the van
  in generated tight spots and in crashes at up to 100 m/s, and that each built-in or generated bay
  starts the van clear, with every mouth outside it.
  That a pressed panel gets wet is tested in generated crashes. That a wedged van can be driven out
  is tested in just one place, between the pillar and the soap in Back to Front. A bay of your own
  may trap it until you restart.

**Scores.** Three misses or fewer earn one star, a spotless van two, and a spotless one within par
three. A bay's record is its cleanest run, and of those the fastest. A saved one with misses outside
0 to 15, or a time of zero or less, counts as no record, and the other bays keep theirs.

- Proved: the stars are just those. A better run always replaces its bay's record, and no other run
  does, in that bay or another. Each tick adds one to the clock, from the first touch of the pedal
  until the van is out, and the page doesn't finish a run before then. Once a built-in bay's record
  has been read from storage, it's ignored only if it's impossible.
- Only tested: that ticks keep pace with real time, that the page enters and saves each finished run
  and no demo, that one bay's damaged record doesn't stop the others being read, and that two tabs
  keep each other's records.

**A key that drives never restarts, pauses or mutes,** whatever has the focus in a run. Space is only
the handbrake there, though it presses a button in the pause or the report, as on any page.

- Proved: an arrow, Space or a key in the place of W, A, S or D never counts as R, P or M, whatever
  it types.
- Only tested: which keys do count, on seven layouts, and that each screen goes by that. So is that
  no driving key presses a focused button in a run, and that a run cancels only the keys that it
  uses.

**Muting silences the game.**

- Proved: while it's muted, a tick plays neither a note nor the engine and the spray.
- Only tested: that M mutes it, and that what was already sounding stops. test/muting.py measures
  what Chromium sends to the speakers, before M and for the rest of the run. Nobody has listened.

The handling, the bounces, the brushes' kick, the controls and the inspection's layout are only
tested, as is the fact that each built-in bay can be washed spotless within its par. Tire marks and
flying suds are read back from the canvas. No test looks at how the wheels or the duck are drawn.

Apart from the 5 cm and the mouths, none of these rules is left to a check at run time. A few indexes
and sums are, as is that a finished run's score is a possible one, and they would panic if they
failed. `stet check -v` lists them.

## My bays

The browser keeps up to 12 bays of your own. New begins one as an empty hall, and Copy as a copy of
the chosen bay. It's kept once it's saved, and can be tried before that (see Trials). Its name has 1
to 24 characters, counted as Unicode code points, and the editor drops spaces at either end.

| A bay has | Within |
|-|-|
| Up to 24 pieces, and the van's start | A half-meter grid, from (0, 0) to (52, 24) |
| Nozzles | An aim in whole degrees, clockwise from east. A spread of 30° to 90°. A reach of 4 to 14 m |
| Brushes | A radius of 1.5 to 3 m |
| Pillars | A radius of 0.5 to 2 m |
| Walls | Ends at least 1 m apart |
| The door's middle | 4 to 20 m down the east wall, on the grid |

Reaches and radii go in steps of 5 cm. Pieces may overlap, and a nozzle whose mouth is buried throws
nothing, so it neither lays lather nor sluices it. That's only tested.

| In the editor, to | Use |
|-|-|
| Select a piece, the van or the door | A click or a tap, or the list, which also reaches a hidden piece |
| Move it | A drag, the arrow keys, or X and Y |
| Adjust it | Its sliders and fields, or the pink handles on a wall's ends and a nozzle's aim |
| Remove a piece | The bin, Delete or Backspace |

**A typed number ends up as the nearest that's allowed, on the piece that it was typed for,**
however the field is left. The piece follows at each key, and an aim goes round, so -90 is 270. A
field that's left with no number goes back to what it held before the typing began, or at the last
Enter.

- Proved: setting a number gives the selected item a value within its limits, and changes none of its
  other numbers and no other item.
- Only tested: that the value is the nearest, and that the fields set it, which is tried for every
  kind of field and ten ways of leaving it. So is the rest of the editor, by mouse, by keyboard
  alone, and by touch at 800 by 370 and 390 by 800.

The proofs below and under Trials are about what each change does to the list of bays. It's only
tested that the page asks for the right change to the right bay, and that the list is stored and
read back as it was.

**No bay outside those limits is driven,** and nor is one whose van starts outside the hall, against
its walls, or with a piece touching it or under it. The van's nose may be in the doorway, short of the
line. Save and Try are refused, a link gets a message, and a saved bay is left out while the others
stay. It's dropped, without asking, the next time that My bays changes, even by a new record. A bay
whose record alone is damaged stays, without it.

- The limits are those of the type `Design`, and are checked whenever one is made from the editor, a
  link or saved text. A run can begin only in a Design or a built-in bay, and the rules above hold
  in both. Proved: there are never more than 12 bays.
- Only tested: that the type's limits are the table's, the geometry that says what touches the van,
  which is compared with walking along generated pieces, and that damage to one saved bay spares the
  others.

**A record or a par belongs to the layout that it was earned in.** A bay is a draft, with no par and
no Share, until it's washed spotless. Its par is then its best time, rounded up to a second. A bay
from a link keeps its sender's par. Saving a changed layout clears both, after a warning if there's
either to lose. Layouts are the same if their start, door and pieces are, in whatever order the
pieces were added and whichever way round a wall was drawn. A run in a layout that another tab has
since changed or deleted gets its report, and earns no record or par, so in a draft it gets two stars
at most. Restarting then drives the bay as it's now saved.

- Proved: the par is as above. Saving the same layout keeps the record and the par, unless a trial
  betters them, and saving another clears them. A run counts only if its bay still has the run's
  layout. Layouts that count as the same put the same machines in the hall. The page asks to clear a
  record or delete a bay only after you've said yes in a dialog.
- Only tested: which layouts count as the same, that a run's layout is the one that it began in, and
  what the dialogs, the menu and the report say.

**Nothing done to one bay, and no link, alters another.** Two tabs keep each other's bays, unless
they save within a few milliseconds of each other, since a browser has no lock for that. If both
edit one bay, the later save wins. Saving an edit of a bay that another tab has deleted adds it again.

- Proved: saving, deleting, entering a run and opening a link leave every other bay as it was.
- Only tested: that two tabs keep each other's bays.

**A link gives exactly the bay that was shared:** its name, layout and par. Opening it adds that bay
and chooses it. If My bays has the layout already, it only chooses that bay, and otherwise it's
refused if there are 12. The link is then taken out of the address, so a reload doesn't open it
again. One that's pasted in during an edit waits until that's over.

- Proved: a draft has no link, any other bay's reads back as that bay, and opening one adds, chooses
  or refuses just as above.
- Only tested: that a link with a letter changed or any of its end cut off is refused, and the trip
  through the address bar. The checksum is against accidents, and anyone can forge a par.

test/largest_bay.py opens a link to a bay of 24 nozzles, drives it in real time from the menu and
then as a trial, and prints how many frames each took.

## Trials

Try drives the bay as it stands in the editor, named or not, and even if My bays is full. It's refused
only for a layout that can't be driven, with the reason, as Save is. A trial has no par and no Share.
Restart and "Wash again" begin another, and "Back to editor" or Escape at the report ends it.

**The same moves give the same wash and time in a trial as in that bay once it's saved.**

- Proved: a trial and a run in a saved bay of the same layout begin exactly alike, and a trial earns
  two stars at most.
- Only tested: that the page then drives them alike, which is compared over Learner Lane's demo.

**A trial loses nothing from the editor, and nothing is kept until Save.** The name, the pieces and
the selection are as they were left. A key that's still held does nothing there until it's pressed
again, even in a field. A link that's pasted in waits until the edit is over. Cancel discards the
trials, and leaves the same bay chosen as before. Muting is remembered, as in any run.

After a tap or a click on "Back to editor", at the report or in the pause, the editor ignores another
within 40 pixels of that spot for half a second. Keys and presses elsewhere work at once.

- Proved: the step that records a finished run in one of My bays is never taken during a trial.
- Only tested: the rest, including that a trial isn't saved in some other way, and leaves the built-in
  bays' records alone. It's tried by mouse, by keyboard alone, and by touch at 800 by 370 and 390 by 800.

**A trial belongs to the layout that it was driven in,** as a record does. The editor shows the best
finished trial of the layout as it stands, so moving a piece hides it and moving the piece back shows
it again. A report says "New best" if it beats an earlier trial of that layout. Save enters the trial
that's shown like any other run, so it can be the record and set the par, but it doesn't displace a
better record or a sender's par in an unchanged layout. The warning before a record is cleared says
that the bay will be a draft only if it will.

- Proved: a layout's best trial is its cleanest, and of those the fastest, and a trial counts for no
  other layout. A save enters just that trial as above, and leaves every other bay as it was. No
  trial lets a record be cleared without the warning.
- Only tested: that the page enters each finished trial and no other, that the editor shows and
  saves this edit's trials, and the warning's words.

## The code

In site/src, rules/ is the whole simulation and has no vars or views. paint/ draws the canvas, and
views/ is the rest of the page. game.stet, my_bays.stet, input.stet and sound.stet hold the state. The
scripts in test/ drive Chromium themselves, since a page test can't change the keyboard's layout, tell
that a key was cancelled, hear sound or run in real time.

A player's bay is a `Plan` (rules/plan.stet), which the editor changes as a `Sketch`, and which is
saved on the `Shelf` or sent by rules/link.stet once it's a `Design`. saved/ has a copy of the geometry
that decides that, so `stet check` stops a change to the van's shape that could lose someone's bay.
A trial is the game's own screen, drawn in the editor's place, with a `Venue` that's on no shelf. An
edit's `Trials` are held in game.stet until it ends.

The demos in rules/demo.stet are key presses that a search found, and the search isn't kept here. A
change to the handling or a layout needs new ones, and their test will say so. The same goes for
`botched_wash` in driver.tests, `into_the_mud` in strip.tests and the drive to the pillar in
run.tests.

The page uses Stet's look, icons, widgets/dialog and extra/gestures. It leaves out:

- widgets/shortcuts, which reports presses, since driving needs to know which keys are held and when
  they're let go.
- extra/zoomable, since the editor shows the whole hall, and its drags and arrow keys move pieces.
- widgets/toasts, since a refused link's message has to stay until it's read, and a toast that stays
  would lie over the driving buttons.
- widgets/tabs and widgets/menus, since both kinds of bay show at once, and the editor's list is plain
  text, which a `<select>` shows best on a phone.
