// The best trial of each layout that has been tried in an edit.
import ./plan { Design, Plan }
import ./shelf { Record }

// The key is a plan in its standard order, so layouts that count as the same share a best.
pub type Trials { bests: Map<Plan, Record> = Map() }

pub fn Trials.new() -> Trials {
  claim every plan: Plan { result.best_in(plan) is none }

  Trials {}
}

pub fn Trials.best_in(self, plan: Plan) -> Record? { @bests.get(plan.in_standard_order()) }

pub fn Trials.enter(edit self, design: Design, score: Record) {
  // The best is the cleanest trial, and of those the fastest.
  spec was = (old self).best_in(design)
  spec is_worse = was is some(best) and (best.missed, best.ticks) <= (score.missed, score.ticks)
  claim @best_in(design) == if is_worse { was } else { some(score) }

  // A trial never counts for another layout, and never costs one its best.
  claim every other: Plan {
    @best_in(other)
      == if other.is_same_as(design) { @best_in(design) } else { (old self).best_in(other) }
  }

  if @best_in(design) is some(best) and not score.beats(best) { return }
  @bests[design.in_standard_order()] = score
}
