import test_tabs { css, wait }
import ../driver { hold_keys, start_driving }
import ../rules/coat { Treatment }

with test_tabs

test "the briefing stays until the van moves, and comes back in a pause" {
  tab = start_driving()
  wait(1s)
  expect tab.is_visible(css(".briefing"))
  hold_keys(tab, ["up"], 200ms)
  expect not tab.is_visible(css(".briefing"))
  tab.press("escape")
  expect tab.is_visible(css(".briefing"))
  tab.press("r")
  expect tab.is_visible("0.00 s") and not tab.is_visible("Keep driving")
}

test "the coach counts the panels that are furthest behind" {
  tab = start_driving()
  hold_keys(tab, ["up"], 200ms)
  expect tab.texts(css(".coach")) == ["15 panels to soap. Turn the mud toward the pink spray."]
  hold_keys(tab, ["up"], 4.3s)
  expect tab.texts(css(".coach")) == ["3 panels to scrub. Lean the pink lather on a brush."]
}

// The grille has had just these, and the rest of the van is clean.
fn advice_after(treatments: [Treatment]) -> Text {
  var body = Bodywork()
  for panel in Panel.all {
    for treatment in [Treatment.soap, :scrub, :rinse] {
      if panel == :grille and not treatments.has(treatment) { continue }
      for _ in 0..12 { body.treat(panel, treatment) }
    }
  }

  advice(body)
}

test advice_after {
  []                      => "1 panel to soap. Turn the mud toward the pink spray."
  [:soap]                 => "1 panel to scrub. Lean the pink lather on a brush."
  [:soap, :scrub]         => "1 panel to rinse. Turn the foam toward the blue spray."
  [:soap, :scrub, :rinse] => "Spotless! Head for the exit."
}
