// The bar at the top between runs, with the built-in bays and the player's own.
import ../game
import ../my_bays
import ../rules/bays { Bay }
import ../rules/run { clock_text }
import ../rules/score { Score }
import ../rules/shelf { MyBay, most_bays }
import ./stars { Stars }

pub view Menu() {
  <header class="menu">
    <hgroup>
      <h1>"Drift " <span>"Through"</span> " the Wash"</h1>
      <p>"The machines don’t move, so the van has to. Get every panel clean, then drive out."</p>
    </hgroup>
    <div class="bays" role="group" aria-label="Bays">
      for bay in Bay.all { <BayButton bay={bay}/> }
    </div>
    <MyBays/>
    <button class="primary start" autofocus on.click={game.start(game.venue)}>"Drive"</button>
  </header>
}

fn outcome(best: Score) -> Text {
  verdict = if best.missed == 0 { "Spotless" } else { "{best.missed} missed" }
  "{verdict} in {clock_text(best.ticks)}"
}

view BayButton(bay: Bay) {
  <button
    class="plain bay"
    aria-pressed={game.venue == :built_in(bay)}
    on.click={game.choose(:built_in(bay))}
  >
    <strong>{bay.title}</strong>
    if game.records.best(bay) is some(best) {
      <Stars count={best.stars(bay.par)}/>
      <small>{outcome(best)}</small>
    } else {
      <Stars count={0}/>
      <small>"Par {bay.par} s"</small>
    }
  </button>
}

view MyBays() {
  live chosen = if game.venue is :mine(id, _) { some(id) } else { none }

  // On a small screen the list scrolls, and a bay that has just been added is at its end.
  task show_chosen {
    restart on @chosen

    if @chosen is some(id) { Window.scroll_into_view("bay-{id}") }
  }

  <div class="mine-bar">
    <h2>"My bays " <small>"{my_bays.shelf.bays.size} of {most_bays}"</small></h2>
  </div>
  if not my_bays.shelf.bays.is_empty() {
    <div class="mine" role="group" aria-label="My bays">
      for id, bay in my_bays.shelf.bays {
        <MyBayButton id={id} bay={bay} is_chosen={@chosen == id}/>
      }
    </div>
  }
}

view MyBayButton(id: Str, bay: MyBay, is_chosen: Bool) {
  <button
    id="bay-{id}"
    class="plain bay"
    aria-pressed={is_chosen}
    on.click={game.choose(:mine(id, bay))}
  >
    <strong>{bay.name}</strong>
    <Stars count={if bay.best is some(best) { best.stars(bay.par()) } else { 0 }}/>
    <small>
      if bay.par() is some(par) { "Par {par} s" } else { <em>"Draft"</em> }
      if bay.best is some(best) { " · {outcome(best)}" }
    </small>
  </button>
}
