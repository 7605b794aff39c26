// What's on one panel, and how soap, brushes, water and mud change it.

// A soaped panel and a scrubbed one are both still soapy.
pub type Stage = muddy | soaped | scrubbed | clean

pub type Treatment = soap | scrub | rinse | mud

// Help and harm move one meter, `progress`, in opposite directions. A panel moves on when that
// reaches this, and is muddy again when it falls as far below 0.
pub const full_dose = 60

// The right treatment works five times as fast as a harmful one, so a brief splash is forgiven.
const gain = 5

type Effect = helps | mends | harms | nothing

table effect(stage: Stage, treatment: Treatment) -> Effect {
  :muddy    | :soap  => :helps
  :muddy    | _      => :nothing
  :soaped   | :scrub => :helps
  :soaped   | :rinse => :harms
  :scrubbed | :rinse => :helps
  :clean    | :rinse => :mends
  _         | :mud   => :harms
  _         | _      => :nothing
}

table next_stage(stage: Stage) -> Stage {
  :muddy  => :soaped
  :soaped => :scrubbed
  else    => :clean
}

spec fn has_soap_then_scrub(history: [Treatment]) -> Bool {
  last = history.last() else return false
  earlier = history[..history.size - 1]
  (last == :scrub and earlier.has(:soap)) or has_soap_then_scrub(earlier)
}

spec fn has_soap_then_scrub_then_rinse(history: [Treatment]) -> Bool {
  last = history.last() else return false
  earlier = history[..history.size - 1]
  (last == :rinse and has_soap_then_scrub(earlier)) or has_soap_then_scrub_then_rinse(earlier)
}

pub type Coat {
  pub readonly stage: Stage = :muddy,
  progress: Int = 0,

  // Every treatment that the panel has had since it last turned muddy.
  history: ProofOnly<List<Treatment>> = proof_only([]),
}
  claim -full_dose < @progress < full_dose
  claim if @stage == :muddy { @progress >= 0 }
  claim if @stage == :soaped { @history.has(:soap) }
  claim if @stage == :scrubbed { has_soap_then_scrub(@history) }
  // A panel is clean only after soap, scrubbing and rinsing, in that order.
  claim if @stage == :clean { has_soap_then_scrub_then_rinse(@history) }
  // A clean panel has nothing stored up against mud.
  claim if @stage == :clean { @progress <= 0 }

pub fn Coat.new() -> Coat {
  claim result.stage == :muddy and result.progress == 0 and result.history == []

  Coat {}
}

// The rule as README.md gives it. These share neither the tables nor the constants with the code.
pub spec fn is_needed(stage: Stage, treatment: Treatment) -> Bool {
  (stage, treatment) is (:muddy, :soap) | (:soaped, :scrub) | (:scrubbed, :rinse)
}

pub spec fn is_harmful(stage: Stage, treatment: Treatment) -> Bool {
  (treatment == :mud and stage != :muddy) or (treatment == :rinse and stage == :soaped)
}

pub spec fn is_mending(stage: Stage, treatment: Treatment) -> Bool {
  stage == :clean and treatment == :rinse
}

// Gives the panel one tick's worth of a treatment.
pub fn Coat.treat(edit self, treatment: Treatment) {
  spec was = old @stage
  claim @history == if @stage == :muddy and was != :muddy { [] } else { old @history + [treatment] }

  spec change = if is_needed(was, treatment) {
    5
  } else if is_harmful(was, treatment) {
    -1
  } else {
    0
  }

  spec meter = if is_mending(was, treatment) {
    min(old @progress + 5, 0)
  } else {
    old @progress + change
  }

  claim if meter >= 60 { Int(@stage) == Int(was) + 1 and @progress == 0 }
  claim if meter <= -60 { @stage == :muddy and @progress == 0 }
  claim if -60 < meter < 60 { @stage == was and @progress == meter }

  // Work is never lost, except to mud, or to water on soap that hasn't been scrubbed in.
  claim if Int(@stage) < Int(was) {
    treatment == :mud or (treatment == :rinse and was == :soaped)
  }

  @history = proof_only(@history + [treatment])
  match effect(@stage, treatment) {
    :helps => @progress += gain
    :mends => @progress = min(@progress + gain, 0)
    :harms => @progress -= 1
    :nothing => return
  }

  if @progress >= full_dose {
    @stage = next_stage(@stage)
    @progress = 0
  } else if @progress <= -full_dose {
    self = Coat()
  }
}

// How far the meter has fallen toward -`full_dose`, if it's below 0.
pub fn Coat.warning(self) -> Int? {
  claim (result is not none) == (@progress < 0)
  claim if result is some(harm) { harm == -@progress and 0 < harm < 60 }

  if @progress < 0 { -@progress } else { none }
}

pub fn Stage.is_soapy(self) -> Bool {
  claim result == (self != :muddy and self != :clean)

  self is :soaped | :scrubbed
}

pub spec fn Coat.after(self, treatment: Treatment) -> Coat {
  var coat = self
  coat.treat(treatment)
  coat
}

pub spec fn Coat.after_all(self, treatments: [Treatment]) -> Coat {
  // It reaches a stage only by that stage's own treatment, and only mud spoils a clean one.
  claim if result.stage != @stage {
    match result.stage {
      :soaped => treatments.has(:soap)
      :scrubbed => treatments.has(:scrub)
      :clean => treatments.has(:rinse)
      :muddy => treatments.has(:mud) or treatments.has(:rinse)
    }
  }

  claim if @stage == :clean and result.stage != :clean { treatments.has(:mud) }

  last = treatments.last() else return self
  @after_all(treatments[..treatments.size - 1]).after(last)
}

// The coat after some ticks of one treatment, and nothing else.
spec fn Coat.soaked(self, treatment: Treatment, ticks: Int) -> Coat {
  if ticks <= 0 { self } else { @soaked(treatment, ticks - 1).after(treatment) }
}

// A step takes 12 ticks from a meter at 0, and never more than 24. Going on for longer is harmless.
pub proof fn time_for_a_step(coat: Coat, treatment: Treatment, ticks: Int) {
  require is_needed(coat.stage, treatment), ticks >= 0

  spec after = coat.soaked(treatment, ticks)
  claim if coat.progress + 5 * ticks >= 60 {
    Int(after.stage) == Int(coat.stage) + 1 and after.progress == 0
  } else {
    after.stage == coat.stage and after.progress == coat.progress + 5 * ticks
  }

  claim if coat.progress == 0 { (after.stage != coat.stage) == (ticks >= 12) }
  claim if ticks >= 24 { after.stage != coat.stage }

  if ticks > 0 { time_for_a_step(coat, treatment, ticks - 1) }
}

// Harm takes 60 ticks from a meter at 0, and never more than 119.
pub proof fn time_for_harm(coat: Coat, treatment: Treatment, ticks: Int) {
  require is_harmful(coat.stage, treatment), ticks >= 0

  spec after = coat.soaked(treatment, ticks)
  claim if coat.progress - ticks <= -60 {
    after.stage == :muddy
  } else {
    after.stage == coat.stage and after.progress == coat.progress - ticks
  }

  claim if coat.progress == 0 { (after.stage == :muddy) == (ticks >= 60) }
  claim if ticks >= 119 { after.stage == :muddy }

  if ticks > 0 { time_for_harm(coat, treatment, ticks - 1) }
}

// No splash is for life: 12 ticks of water leave a clean panel's meter at 0, and more add nothing.
pub proof fn time_to_mend(coat: Coat, ticks: Int) {
  require coat.stage == :clean, ticks >= 0

  spec after = coat.soaked(:rinse, ticks)
  claim after.stage == :clean and after.progress == min(coat.progress + 5 * ticks, 0)
  claim if ticks >= 12 { after.progress == 0 }

  if ticks > 0 { time_to_mend(coat, ticks - 1) }
}

// However long a clean panel has stood in water, 60 ticks of mud spoil it.
pub proof fn water_is_no_shield(coat: Coat, water: Int, mud: Int) {
  require coat.stage == :clean, water >= 0, mud >= 60

  claim coat.soaked(:rinse, water).soaked(:mud, mud).stage == :muddy

  time_to_mend(coat, water)
  time_for_harm(coat.soaked(:rinse, water), :mud, mud)
}

// No panel is lost without warning: before the dose that does it, its gauge is as full as it gets.
pub proof fn a_warning_comes_first(coat: Coat, treatment: Treatment) {
  require Int(coat.after(treatment).stage) < Int(coat.stage)

  claim coat.warning() == 59
}

// Anything else leaves the meter where it is, however long it goes on.
pub proof fn the_rest_does_nothing(coat: Coat, treatment: Treatment, ticks: Int) {
  require not is_needed(coat.stage, treatment), not is_harmful(coat.stage, treatment)
  require not is_mending(coat.stage, treatment)

  spec after = coat.soaked(treatment, ticks)
  claim after.stage == coat.stage and after.progress == coat.progress

  if ticks > 0 { the_rest_does_nothing(coat, treatment, ticks - 1) }
}

// No panel is ever past saving.
pub proof fn a_proper_wash_cleans(coat: Coat, soap: Int, scrub: Int, rinse: Int) {
  require soap >= 24, scrub >= 24, rinse >= 24

  claim coat.soaked(:soap, soap).soaked(:scrub, scrub).soaked(:rinse, rinse).stage == :clean

  // After the soap, it's at least soaped.
  soak(coat, :soap, soap)

  // After the brush, it's at least scrubbed, so water can't harm it.
  soak(coat.soaked(:soap, soap), :scrub, scrub)

  // The water finishes it.
  soak(coat.soaked(:soap, soap).soaked(:scrub, scrub), :rinse, rinse)
}

proof fn soak(coat: Coat, treatment: Treatment, ticks: Int) {
  require ticks >= 24, not is_harmful(coat.stage, treatment)

  claim Int(coat.soaked(treatment, ticks).stage)
    == Int(coat.stage) + if is_needed(coat.stage, treatment) { 1 } else { 0 }

  if is_needed(coat.stage, treatment) {
    time_for_a_step(coat, treatment, ticks)
  } else if is_mending(coat.stage, treatment) {
    // Water moves a clean panel's meter, but leaves it clean.
    time_to_mend(coat, ticks)
  } else {
    // It isn't harmful either.
    the_rest_does_nothing(coat, treatment, ticks)
  }
}
