import test_tabs { BrowserTab, TestColor, css, in_row, wait }
import ../driver { botched_wash, clock, color_on_floor, drive, drive_spotless, hold_keys, replay }
import ../driver { start_driving, start_driving_in }
import ../rules/bays { Bay }

with test_tabs

fn left_cab_door(tab: BrowserTab) -> (Text, Text?) {
  tile = ".strip > :nth-child(3) li:nth-child(2)"
  (tab.texts(css(tile)).join(""), tab.attribute(css("{tile} .paint"), "fill"))
}

test "the strip follows a panel past each machine, in words and in color" {
  tab = start_driving()
  expect tab.count(css(".strip li"), showing: "needs soap") == 15
  expect tab.texts(css(".strip h2")) == ["Right side", "Front", "Left side", "Back"]
  expect left_cab_door(tab) == ("Left cab door: needs soap", "#805632")
  tab.key_down("up")
  wait(2.5s)
  expect left_cab_door(tab) == ("Left cab door: needs scrub", "#ff8fd0")
  wait(1.7s)
  expect left_cab_door(tab) == ("Left cab door: needs rinse", "#fff0b3")
  wait(1.8s)
  expect left_cab_door(tab) == ("Left cab door: clean", "#2cc4f5")
}

table color_and_texture(words: Str) -> (Str, Str) {
  "needs soap"  => ("#805632", ".blob-muddy")
  "needs scrub" => ("#ff8fd0", ".blob-soaped")
  "needs rinse" => ("#fff0b3", ".blob-scrubbed")
  else          => ("#2cc4f5", ".glint")
}

fn expect_tiles_to_look_as_they_say(tab: BrowserTab) {
  tiles = tab.texts(css(".strip li"))
  expect tiles.size == 15
  for tile in tiles {
    (title, words) = tile.cut_text(": ")
    (color, texture) = color_and_texture(words else "")
    expect tab.attribute(in_row("{title}:", css(".paint")), "fill") == color
    textures = [".blob-muddy", ".blob-soaped", ".blob-scrubbed", ".glint"]
    expect textures.filter(other => tab.count(in_row("{title}:", css(other))) > 0) == [texture]
  }
}

test "every tile has the color and the texture that go with its words" {
  set_time_limit(2m)
  tab = start_driving()
  expect_tiles_to_look_as_they_say(tab)
  drive(tab, botched_wash)
  expect ["soap", "scrub", "rinse", "clean"].all(word => tab.has_text(css(".strip"), word))
  expect_tiles_to_look_as_they_say(tab)
}

test "the van in the hall has the strip's colors" {
  mud = TestColor { r: 0x80, g: 0x56, b: 0x32, a: 255 }
  tab = start_driving()
  wait(200ms)
  expect color_on_floor(tab, 4.7, 11.15) == mud

  // The van stops with its middle just over the line, at x = 52.
  tab.key_down("up")
  wait(8s)
  expect color_on_floor(tab, 52.7, 11.15) == TestColor { r: 0x2c, g: 0xc4, b: 0xf5, a: 255 }

  // The edge of the soap's fan caught the back doors as they left it, but no brush did.
  expect tab.texts(css(".strip li")).has("Left back door: needs scrub")
  expect color_on_floor(tab, 49.75, 11.55) == TestColor { r: 0xff, g: 0x8f, b: 0xd0, a: 255 }
}

// Each panel that has a warning, and how many sixtieths of its gauge are drawn as full.
fn warnings(tab: BrowserTab) -> List<(Text, Int)> {
  var found = List<(Text, Int)>()
  for tile in tab.texts(css(".strip li")) {
    (title, _) = tile.cut(':')
    gauge = in_row("{title}:", css(".gauge"))
    if tab.count(gauge) == 0 { continue }
    fill = tab.bounding_box(in_row("{title}:", css(".gauge > *")))
    sixtieths = (fill.width / tab.bounding_box(gauge).width * 60.0).round().to_int_clamped()
    found.push((title, sixtieths))

    // A screen reader is told the same.
    expect tab.name_of(gauge) == "Warning: {title} is turning muddy"
    told =
      ["role", "aria-valuenow", "aria-valuemax"].map(name => tab.attribute(gauge, name) else "")
    expect told == ["meter", "{sixtieths}", "60"]
  }

  found
}

test "straight through Learner Lane, only the grille has a warning" {
  set_time_limit(2m)
  tab = start_driving()
  hold_keys(tab, ["up"], 6.5s)
  expect tab.is_visible("You missed 3 spots") and clock(tab) == "6.34 s"
  expect warnings(tab) == [("Grille", 38)]
}

test "the Burst Main demo passes with six warnings, and a restart clears them" {
  set_time_limit(5m)
  tab = start_driving_in(:burst)
  drive_spotless(tab, :burst)
  expect tab.texts(css(".verdict h2, .verdict strong")) == ["Spotless!", "17.85 s"]
  expect warnings(tab) == [
    ("Left headlight", 4),
    ("Left wing", 40),
    ("Left cab door", 42),
    ("Left sliding door", 49),
    ("Left wheel arch", 50),
    ("Left tail", 45),
  ]
  expect_tiles_to_look_as_they_say(tab)

  tab.press("r")
  expect warnings(tab).is_empty()
}

// Burst Main's demo as far as the first brush, and then into the mud beside it.
const into_the_mud = "qwweweeeeewQQQQQEeeewwwEwwwqqq"

// The test before this one has the clean panels, and a muddy one's meter is never below 0.
test "all through a drive, the gauges are just those of the meters that are below 0" {
  set_time_limit(5m)
  (bay, moves, stage) =
    each((Bay.learner, botched_wash, Stage.soaped), (Bay.burst, into_the_mud, Stage.scrubbed))
  tab = start_driving_in(bay)
  var driven = "", has_seen_stage = false
  for move in moves.chars {
    drive(tab, "{move}")
    driven.push_char(move)
    body = replay(bay, driven).body
    harmed = Panel.all.filter(panel => body.warning(panel) is not none)
    expect warnings(tab) == harmed.map(panel => ("{panel.title}", body.warning(panel) else 0))
    if harmed.any(panel => body.stage(panel) == stage) { has_seen_stage = true }
  }

  expect has_seen_stage
  expect_tiles_to_look_as_they_say(tab)
}
