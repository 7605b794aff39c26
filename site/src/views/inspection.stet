// The report at the exit, with a photo of each spot that was missed.
import widgets/dialog
import ../game
import ../keys
import ../rules/bodywork { Bodywork }
import ../rules/coat { Stage }
import ../rules/panels { Panel }
import ../rules/run { Run }
import ../rules/score { clock_text, inspect, misses_for_a_star }
import ../rules/venue { Venue }
import ./bars { LeaveButton }
import ./panel_art { PanelArt }
import ./sharing { ShareButton }
import ./stars { Stars }

table finding(stage: Stage) -> Str {
  :muddy    => "still muddy"
  :soaped   => "soapy, not scrubbed"
  :scrubbed => "soapy, not rinsed"
  :clean    => "clean"
}

fn advice(stars: Int, par: Int?) -> Text {
  match (stars, par) {
    (0, _) => "Miss {misses_for_a_star} or fewer for a star."
    (1, _) => "Nearly. A spotless van gets the second star."
    (_, none) => "There’s no par for a third star."
    (2, some(seconds)) => "Now do it in {seconds} s for the third star."
    (_, some(seconds)) => "That’s inside the par of {seconds} s. The duck is proud."
  }
}

pub view Inspection(run: Run, venue: Venue) {
  live verdict = inspect(run)
  live stars = @verdict.stars(venue.par())
  live next_bay = if @stars > 0 { venue.next() } else { none }
  var is_just_up = true

  // The buttons come up where a thumb may still be driving, so at first they take no taps.
  task settle {
    await sleep(700ms)
    @is_just_up = false
  }

  <dialog.AlertDialog
    class="inspection"
    aria-label="Exit inspection"
    on.close={game.leave()}
    on.keydown={keys.press(:report, event)}
  >
    <div class="findings">
      // The focus starts here and not on a button, which a late tap of the handbrake would press.
      <div class="verdict" tabindex="-1" autofocus>
        <small>"Exit inspection · {venue.title()}"</small>
        <Stars count={@stars}/>
        <h2>
          if @verdict.missed == 0 {
            "Spotless!"
          } else {
            "You missed {@verdict.missed.with_noun("spot", "spots")}"
          }
        </h2>
        <strong>{clock_text(@verdict.ticks)}</strong>
        <p>{advice(@stars, venue.par())}</p>
        if game.is_new_best { <span class="badge success">"New best"</span> }
        if not game.is_recorded {
          <p class="unrecorded">
            "This bay was changed or deleted in another tab, so the run isn’t kept."
          </p>
        }
      </div>
      if @verdict.missed == 0 {
        <Portrait body={run.body}/>
      } else {
        <div class="photos">
          for panel in run.body.missed() { <Photo subject={panel} body={run.body}/> }
        </div>
      }
    </div>
    <footer class.just-up={@is_just_up}>
      <LeaveButton/>
      if game.is_recorded and venue is :mine(_, bay) { <ShareButton bay={bay}/> }
      <button class.primary={@next_bay is none} on.click={game.start(venue)}>"Wash again"</button>
      if @next_bay is some(next) {
        <button class="primary" on.click={game.start(next)}>"Next bay"</button>
      }
    </footer>
  </dialog.AlertDialog>
}

view Photo(subject: Panel, body: Bodywork) {
  <figure class="photo">
    <svg viewBox="-22 -10 104 88" role="img" aria-label="A close-up, ringed in red">
      <SideOfVan subject={subject} body={body}/>
      <path class="ring" d="M50 1C24-12-6 4-6 36C-6 80 67 82 66 34C66 14 54 0 34-3"/>
    </svg>
    <figcaption><b>"{subject.title} "</b> {finding(body.stage(subject))}</figcaption>
  </figure>
}

view Portrait(body: Bodywork) {
  <figure class="photo portrait">
    <svg viewBox="-20 -14 340 94" role="img" aria-label="The gleaming van">
      <SideOfVan subject={:right_tail} body={body}/>
    </svg>
    <figcaption><b>"One for the office wall"</b></figcaption>
  </figure>
}

// The subject is at the origin, with the rest of its side round it.
view SideOfVan(subject: Panel, body: Bodywork) {
  for panel in Panel.all.filter(other => other.side == subject.side) {
    <g class.subject={panel == subject} transform="translate({(Int(panel) - Int(subject)) * 60} 0)">
      <PanelArt panel={panel} stage={body.stage(panel)}/>
    </g>
  }
}
