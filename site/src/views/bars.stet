// The bar at the top is a menu between runs, and a dashboard during one.
import icons { Icon }
import widgets/dialog
import ../game
import ../input
import ../rules/bays { Bay }
import ../rules/panels { panel_count }
import ../rules/run { clock_text }
import ../sound
import ./coach { Briefing }
import ./stars { Stars }

pub view Menu() {
  <header class="menu">
    <hgroup>
      <h1>"Drift " <span>"Through"</span> " the Wash"</h1>
      <p>"The machines don’t move, so the van has to. Get every panel clean, then drive out."</p>
    </hgroup>
    <div class="bays" role="group" aria-label="Bays">
      for bay in Bay.all { <BayButton bay={bay}/> }
    </div>
    <button class="primary start" autofocus on.click={game.start(game.bay)}>"Drive"</button>
  </header>
}

view BayButton(bay: Bay) {
  <button class="plain" aria-pressed={bay == game.bay} on.click={game.choose(bay)}>
    <strong>{bay.title}</strong>
    if game.records.best(bay) is some(best) {
      <Stars count={best.stars(bay.par)}/>
      outcome = if best.missed == 0 { "Spotless" } else { "{best.missed} missed" }
      <small>"{outcome} in {clock_text(best.ticks)}"</small>
    } else {
      <Stars count={0}/>
      <small>"Par {bay.par} s"</small>
    }
  </button>
}

pub view Dashboard() {
  <header class="dashboard">
    <h1>{game.bay.title}</h1>
    <p>
      <b role="timer">{clock_text(game.run.ticks)}</b> <small>"par {game.bay.par} s"</small>
    </p>
    <p class="tally"><b>"{game.run.body.clean_count()}/{panel_count}"</b> <small>"clean"</small></p>
    <div class="tools">
      <button
        class="ghost icon"
        aria-label={if sound.is_on { "Mute" } else { "Unmute" }}
        on.click={sound.toggle()}
      >
        <Icon name={if sound.is_on { icons.volume_2 } else { icons.volume_x }}/>
      </button>
      <button class="ghost icon" aria-label="Restart" on.click={game.start(game.bay)}>
        <Icon name={icons.rotate_ccw}/>
      </button>
      <button class="ghost icon" aria-label="Pause" on.click={game.pause()}>
        <Icon name={icons.pause}/>
      </button>
    </div>
  </header>
}

pub view PauseDialog() {
  <dialog.Dialog
    class="pause"
    aria-label="Paused"
    on.close={game.resume()}
    on.keydown={match input.fresh_press(event) {
      some(:pause) => game.resume()
      some(:restart) => game.start(game.bay)
      some(:mute) => sound.toggle()
      else => return
    }}
  >
    <h2>"Paused"</h2>
    <Briefing/>
    <footer>
      <button on.click={game.choose(game.bay)}>"All bays"</button>
      <button class="primary" autofocus on.click={game.resume()}>"Keep driving"</button>
    </footer>
  </dialog.Dialog>
}
