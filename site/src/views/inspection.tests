import test_tabs { css, role, wait }
import ../driver { clock, drive_spotless, hold_keys, start_driving }

with test_tabs

test "the inspection pictures just the panels that the strip shows as unfinished" {
  tab = start_driving()
  hold_keys(tab, ["up"], 8s)
  expect tab.texts(css(".strip li")).filter(tile => not tile.ends_with("clean"))
    == ["Grille: needs scrub", "Left back door: needs scrub", "Right back door: needs scrub"]
  expect tab.texts(css("figcaption")) == [
    "Grille soapy, not scrubbed",
    "Left back door soapy, not scrubbed",
    "Right back door soapy, not scrubbed",
  ]
  expect tab.texts(css(".tally b, .verdict h2")) == ["12/15", "You missed 3 spots"]
  expect tab.texts(css(".verdict strong")) == [clock(tab)] and clock(tab) == "6.34 s"
  expect tab.is_visible(role(:img, "1 of 3 stars"))

  // The grille's photo has it in the ring, between two clean headlights.
  expect tab.attribute(css(".photo:first-child .subject"), "transform") == "translate(0 0)"
  expect tab.attribute(css(".photo:first-child .subject .paint"), "fill") == "#ff8fd0"
  expect tab.count(css(".photo:first-child .glint")) == 2
}

test "a spotless wash has no missed spots, and leads on to the next bay" {
  set_time_limit(2m)
  tab = start_driving()
  drive_spotless(tab, :learner)
  expect tab.texts(css(".verdict h2, .verdict strong")) == ["Spotless!", "6.78 s"]
  expect tab.is_visible(role(:img, "3 of 3 stars")) and tab.count(css(".ring")) == 0

  tab.click("Next bay")
  expect tab.texts(css("h1, .tally b")) == ["Lopsided", "0/15"]
  drive_spotless(tab, :lopsided)
  expect tab.texts(css(".verdict h2, .verdict strong")) == ["Spotless!", "13.76 s"]
}

test "a late handbrake doesn't dismiss the report, and a held key doesn't outlast it" {
  tab = start_driving()
  tab.key_down("up")
  wait(7s)
  tab.press("space")
  expect tab.is_visible("Wash again")
  tab.press("r")
  wait(1s)
  expect clock(tab) == "0.00 s" and not tab.is_visible("Wash again")
}
