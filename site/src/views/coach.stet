// The words that tell the player how to drive, and what to do next.
import ../game
import ../rules/bodywork { Bodywork }
import ../rules/coat { Stage }
import ../rules/panels { Panel }
import ../rules/venue { Venue }

fn hint(venue: Venue) -> Text {
  match (venue, venue.par()) {
    (:built_in(bay), _) => bay.hint
    (:trial(_), _) => "Nothing is kept until you go back to the editor and save."
    (_, some(par)) => "This bay has been washed spotless in {par} s or less. Can you match that?"
    (_, none) => "A draft. Wash it spotless to set its par, and then you can share it."
  }
}

fn advice(body: Bodywork) -> Text {
  stages = Panel.all.map(panel => body.stage(panel))
  furthest_behind = Stage.all.first_where(stage => stages.has(stage)) else panic("a van has panels")
  waiting = stages.count(stage => stage == furthest_behind).with_noun("panel", "panels")
  match furthest_behind {
    :muddy => "{waiting} to soap. Turn the mud toward the pink spray."
    :soaped => "{waiting} to scrub. Lean the pink lather on a brush."
    :scrubbed => "{waiting} to rinse. Turn the foam toward the blue spray."
    :clean => "Spotless! Head for the exit."
  }
}

pub view Coach() {
  <p class="coach" class.done={game.run.body.missed().is_empty()}>
    if game.phase == :choosing {
      if not game.is_parked { <b>"Demo: "</b> }
      {hint(game.venue)}
    } else if game.run.ticks == 0 {
      {hint(game.venue)}
    } else {
      {advice(game.run.body)}
    }
  </p>
}

pub view Briefing() {
  <aside class="briefing" aria-label="How to play">
    <ol>
      <li>"Soap"</li>
      <li>"Scrub"</li>
      <li>"Rinse"</li>
    </ol>
    <p class="keys">
      <span><kbd>"↑"</kbd> <kbd>"↓"</kbd> " drive"</span>
      <span><kbd>"←"</kbd> <kbd>"→"</kbd> " steer"</span>
      <span><kbd>"Space"</kbd> " handbrake"</span>
      <span><kbd>"R"</kbd> " restart"</span>
      <span><kbd>"P"</kbd> " pause"</span>
    </p>
    <p class="keys">"Hold throttle, steering and handbrake together to pirouette."</p>
    <p class="thumbs">"Hold Drift and steer to pirouette."</p>
  </aside>
}
