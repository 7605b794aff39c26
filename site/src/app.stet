// A game in which the player slides a muddy van round a car wash.
import browser
import widgets/dialog
import ./editing { CurrentEditor }
import ./game
import ./input
import ./my_bays
import ./paint/scene
import ./sound
import ./views/bars { Dashboard, PauseDialog, tab_to_next_tool }
import ./views/coach { Briefing, Coach }
import ./views/inspection { Inspection }
import ./views/menu { Menu }
import ./views/sharing { LinkOpener, ShareDialog }
import ./views/strip { Strip }
import ./views/touch_pad { TouchPad }

// No bay is deleted, and no record is cleared, until the player has said yes.
claim before my_bays.delete(_) { dialog.confirm returned true }
claim before my_bays.save(_, _, _, may_clear, _) { not may_clear or dialog.confirm returned true }

// Finishing a trial enters it in none of the player's bays. That waits for the editor's Save.
claim before my_bays.enter(_, _, _) { not game.is_trial }

// A longer gap between frames is a stall, and the game doesn't try to catch up with it.
const longest_frame_ms = 125.0

fn animate(canvas: HTMLCanvasElement) {
  pen = canvas.get_context("2d") else return
  var last_frame = await Window.next_frame()
  loop {
    now = await Window.next_frame()
    game.advance(min(now - last_frame, longest_frame_ms) / 1000.0)
    last_frame = now
    scene.draw(pen, game.run, game.effects, now / 1000.0, follows_van: not game.is_parked)
  }
}

fn press_key(event: KeyEvent) {
  // This comes first, so that a held key presses no button on the menu either.
  pressed = input.fresh_press(event)
  if game.phase != :driving or input.is_for_browser(event) { return }
  if input.control_of(event.code) is some(control) {
    input.hold(event.code, control)
  } else if pressed is some(command) {
    match command {
      :mute => sound.toggle()
      :restart => game.start(game.venue)
      :pause | :escape => game.pause()
    }
  } else if event.key == "Tab" {
    tab_to_next_tool(event.shift)
  } else if input.command_of(event.code, event.key) is none {
    return
  }

  event.prevent_default()
}

fn release_key(event: KeyEvent) {
  input.release(event.code)

  // Space would press the focused button now, if a modifier had left it to the browser.
  if game.phase == :driving and event.code == "Space" { event.prevent_default() }
}

view Page() {
  if editing.is_open and not game.is_trial { <CurrentEditor/> } else { <Game/> }
  <div class="dark"><dialog.ConfirmDialog/></div>
}

view Game() {
  <main class="game dark" on.keydown={press_key(event)} on.keyup={release_key(event)}>
    if game.phase == :choosing { <Menu/> } else { <Dashboard/> }
    <Coach/>
    <div class="hall">
      <canvas
        role="img"
        aria-label="The car wash, from above"
        on.mount={await animate(element)}
      ></canvas>
      if game.phase == :driving and game.run.ticks == 0 { <Briefing/> }
      if game.phase == :driving { <TouchPad/> }
    </div>
    <Strip/>
    if game.phase == :paused { <PauseDialog/> }
    if game.phase == :finished { <Inspection run={game.run} venue={game.venue}/> }
    <ShareDialog/>
    // A trial is part of an edit, and a link waits until that's over.
    if not editing.is_open { <LinkOpener/> }
  </main>
}
