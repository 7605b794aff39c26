fn coat_after(spells: [(Treatment, Int)]) -> Coat {
  var coat = Coat()
  for (treatment, ticks) in spells {
    for _ in 0..ticks { coat.treat(treatment) }
  }

  coat
}

fn stage_after(spells: [(Treatment, Int)]) -> Stage { coat_after(spells).stage }

test "each step takes twelve ticks" {
  expect stage_after([(:soap, 11)]) == :muddy
  expect stage_after([(:soap, 12), (:scrub, 11)]) == :soaped
  expect stage_after([(:soap, 12), (:scrub, 12), (:rinse, 11)]) == :scrubbed
  expect stage_after([(:soap, 12), (:scrub, 12), (:rinse, 12)]) == :clean
}

test "of all the ways to give three treatments, just one cleans" {
  (first, second, third) = (each(Treatment.all), each(Treatment.all), each(Treatment.all))
  is_clean = stage_after([(first, 200), (second, 200), (third, 200)]) == :clean
  expect is_clean == (first == :soap and second == :scrub and third == :rinse)
}

test "an early rinse takes the soap off, unless it's only a splash" {
  expect stage_after([(:soap, 12), (:rinse, 59)]) == :soaped
  expect stage_after([(:soap, 12), (:rinse, 60)]) == :muddy
  expect stage_after([(:soap, 12), (:rinse, 60), (:scrub, 99), (:rinse, 99)]) == :muddy
}

test "harm that has been done makes the next step longer" {
  expect stage_after([(:soap, 12), (:rinse, 59), (:scrub, 23)]) == :soaped
  expect stage_after([(:soap, 12), (:rinse, 59), (:scrub, 24)]) == :scrubbed
}

test "a step that's half done puts off harm" {
  expect stage_after([(:soap, 12), (:scrub, 11), (:rinse, 114)]) == :soaped
  expect stage_after([(:soap, 12), (:scrub, 11), (:rinse, 115)]) == :muddy
}

test "splashes of mud add up on a clean panel, and neither soap nor a brush takes them off" {
  between = each(Treatment.soap, :scrub)
  splashed = [(Treatment.soap, 12), (:scrub, 12), (:rinse, 12), (:mud, 59), (between, 500)]
  expect stage_after(splashed) == :clean
  expect stage_after(splashed + [(:mud, 1)]) == :muddy
}

// The stage and the meter of a freshly clean panel that then gets these.
fn clean_panel_after(spells: [(Treatment, Int)]) -> (Stage, Int) {
  coat = coat_after([(Treatment.soap, 12), (:scrub, 12), (:rinse, 12)] + spells)
  (coat.stage, coat.progress)
}

test "water takes splashes off a clean panel, but stores nothing up against the next" {
  expect clean_panel_after([(:mud, 59), (:rinse, 12), (:mud, 59)]) == (:clean, -59)
  expect clean_panel_after([(:mud, 59), (:rinse, 11)]) == (:clean, -4)
  expect clean_panel_after([(:mud, 59), (:rinse, 11), (:mud, 55)]) == (:clean, -59)
  expect clean_panel_after([(:mud, 59), (:rinse, 11), (:mud, 56)]) == (:muddy, 0)
  expect clean_panel_after([(:rinse, 500), (:mud, 60)]) == (:muddy, 0)
}

test "the meter starts again at each stage, and mud leaves a muddy panel's alone" {
  splashed = [(Treatment.soap, 12), (:mud, 59), (:scrub, 24)]
  expect stage_after(splashed + [(:mud, 59)]) == :scrubbed
  expect stage_after(splashed + [(:mud, 60), (:soap, 11)]) == :muddy
  expect stage_after(splashed + [(:mud, 60), (:soap, 11), (:mud, 500), (:soap, 1)]) == :soaped
}

test "only mud spoils a clean panel" {
  last = each(Treatment.all)
  stage = stage_after([(:soap, 12), (:scrub, 12), (:rinse, 12), (last, 200)])
  expect stage == if last == :mud { Stage.muddy } else { Stage.clean }
}

test "whatever has happened to a panel, a proper wash cleans it" (past: List<(Treatment, u8)>) {
  var spells = past.map(((treatment, ticks)) => (treatment, Int(ticks)))
  spells.extend([(:soap, 24), (:scrub, 24), (:rinse, 24)])
  expect stage_after(spells) == :clean
}
