// What's on one panel, and how soap, brushes, water and mud change it.

// A soaped panel and a scrubbed one are both still soapy.
pub type Stage = muddy | soaped | scrubbed | clean

pub type Treatment = soap | scrub | rinse | mud

// A panel moves on when its progress reaches this, and is muddy again when it falls as far below 0.
const full_dose = 60

// The right treatment works five times as fast as a harmful one, so a brief splash is forgiven.
const gain = 5

type Effect = helps | harms | nothing

table effect(stage: Stage, treatment: Treatment) -> Effect {
  :muddy    | :soap  => :helps
  :muddy    | _      => :nothing
  :soaped   | :scrub => :helps
  :soaped   | :rinse => :harms
  :scrubbed | :rinse => :helps
  _         | :mud   => :harms
  _         | _      => :nothing
}

table next_stage(stage: Stage) -> Stage {
  :muddy  => :soaped
  :soaped => :scrubbed
  else    => :clean
}

spec fn has_soap_then_scrub(history: [Treatment]) -> Bool {
  last = history.last() else return false
  earlier = history[..history.size - 1]
  (last == :scrub and earlier.has(:soap)) or has_soap_then_scrub(earlier)
}

spec fn has_soap_then_scrub_then_rinse(history: [Treatment]) -> Bool {
  last = history.last() else return false
  earlier = history[..history.size - 1]
  (last == :rinse and has_soap_then_scrub(earlier)) or has_soap_then_scrub_then_rinse(earlier)
}

pub type Coat {
  pub readonly stage: Stage = :muddy,
  progress: Int = 0,

  // Every treatment that the panel has had since it last turned muddy.
  history: ProofOnly<List<Treatment>> = proof_only([]),
}
  claim -full_dose < @progress < full_dose
  claim if @stage == :soaped { @history.has(:soap) }
  claim if @stage == :scrubbed { has_soap_then_scrub(@history) }
  // A panel is clean only after soap, scrubbing and rinsing, in that order.
  claim if @stage == :clean { has_soap_then_scrub_then_rinse(@history) }

pub fn Coat.new() -> Coat {
  claim result.stage == :muddy

  Coat {}
}

// Gives the panel one tick's worth of a treatment.
pub fn Coat.treat(edit self, treatment: Treatment) {
  spec was = old @stage
  claim @history == if @stage == :muddy and was != :muddy { [] } else { old @history + [treatment] }

  // Work is never lost, except to mud, or to water on soap that hasn't been scrubbed in.
  claim if Int(@stage) < Int(was) {
    treatment == :mud or (treatment == :rinse and was == :soaped)
  }

  @history = proof_only(@history + [treatment])
  match effect(@stage, treatment) {
    :helps => @progress += gain
    :harms => @progress -= 1
    :nothing => return
  }

  if @progress >= full_dose {
    @stage = next_stage(@stage)
    @progress = 0
  } else if @progress <= -full_dose {
    self = Coat()
  }
}

pub fn Stage.is_soapy(self) -> Bool { self is :soaped | :scrubbed }
