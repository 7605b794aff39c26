// The bar at the top during a run, and the pause.
import browser
import icons { Icon }
import widgets/dialog
import ../game
import ../keys
import ../rules/panels { panel_count }
import ../rules/score { clock_text }
import ../sound
import ./coach { Briefing }
import ./tap_shield

pub view Dashboard() {
  <header class="dashboard" class.trial={game.is_trial}>
    <h1>{game.venue.title()}</h1>
    <p>
      <b role="timer">{clock_text(game.run.ticks)}</b>
      <small>
        match game.venue.par() {
          some(par) => "par {par} s"
          none if game.is_trial => "no par"
          none => "draft"
        }
      </small>
    </p>
    <p class="tally"><b>"{game.run.body.clean_count()}/{panel_count}"</b> <small>"clean"</small></p>
    <div class="tools">
      <button
        id="mute"
        class="ghost icon"
        aria-label={if sound.is_on { "Mute" } else { "Unmute" }}
        on.click={sound.toggle()}
      >
        <Icon name={if sound.is_on { icons.volume_2 } else { icons.volume_x }}/>
      </button>
      <button
        id="restart"
        class="ghost icon"
        aria-label="Restart"
        on.click={game.start(game.venue)}
      >
        <Icon name={icons.rotate_ccw}/>
      </button>
      <button id="pause" class="ghost icon" aria-label="Pause" on.click={game.pause()}>
        <Icon name={icons.pause}/>
      </button>
    </div>
  </header>
}

// Tab goes round the three buttons, since leaving the page would pause the run.
pub fn tab_to_next_tool(is_backward: Bool) {
  tools = ["mute", "restart", "pause"]
  next = match tools.find(document.active_element?.id else "") {
    some(at) => (at + if is_backward { -1 } else { 1 }).floor_mod(tools.size)
    none => if is_backward { tools.size - 1 } else { 0 }
  }

  Window.focus(tools[next])
}

pub view LeaveButton() {
  <button
    on.click={
      if game.is_trial { tap_shield.raise(event) }
      game.leave()
    }
  >
    if game.is_trial { "Back to editor" } else { "All bays" }
  </button>
}

pub view PauseDialog() {
  <dialog.Dialog
    class="pause"
    aria-label="Paused"
    on.close={game.resume()}
    on.keydown={keys.press(:pause, event)}
  >
    <h2>"Paused"</h2>
    <Briefing/>
    <footer>
      <LeaveButton/>
      <button class="primary" autofocus on.click={game.resume()}>"Keep driving"</button>
    </footer>
  </dialog.Dialog>
}
