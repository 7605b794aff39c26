// A game in which the player slides a muddy van round a car wash.
import browser
import widgets/dialog
import ./editing { CurrentEditor }
import ./game
import ./keys
import ./my_bays
import ./paint/scene
import ./views/bars { Dashboard, PauseDialog }
import ./views/coach { Briefing, Coach }
import ./views/inspection { Inspection }
import ./views/menu { Menu }
import ./views/sharing { LinkOpener, ShareDialog }
import ./views/strip { Strip }
import ./views/touch_pad { TouchPad }

// No bay is deleted, and no record is cleared, until the player has said yes.
claim before my_bays.delete(_) { dialog.confirm returned true }
claim before my_bays.save(_, _, _, may_clear, _) { not may_clear or dialog.confirm returned true }

// Finishing a trial enters it in none of the player's bays. That waits for the editor's Save.
claim before my_bays.enter(_, _, _) { not game.is_trial }

// A longer gap between frames is a stall, and the game doesn't try to catch up with it.
const longest_frame_ms = 125.0

fn animate(canvas: HTMLCanvasElement) {
  pen = canvas.get_context("2d") else return
  var last_frame = await Window.next_frame()
  loop {
    now = await Window.next_frame()
    game.advance(min(now - last_frame, longest_frame_ms) / 1000.0)
    last_frame = now
    scene.draw(pen, game.run, game.effects, now / 1000.0, follows_van: not game.is_parked)
  }
}

view Page() {
  if editing.is_open and not game.is_trial { <CurrentEditor/> } else { <Game/> }
  <div class="dark"><dialog.ConfirmDialog/></div>
}

view Game() {
  // The pause and the report are dialogs, which hear their own keys.
  live screen: keys.Screen = if game.phase == :driving { :run } else { :menu }

  <main
    class="game dark"
    on.keydown={keys.press(@screen, event)}
    on.keyup={keys.release(@screen, event)}
  >
    if game.phase == :choosing { <Menu/> } else { <Dashboard/> }
    <Coach/>
    <div class="hall">
      <canvas
        role="img"
        aria-label="The car wash, from above"
        on.mount={await animate(element)}
      ></canvas>
      if game.phase == :driving and game.run.ticks == 0 { <Briefing/> }
      if game.phase == :driving { <TouchPad/> }
    </div>
    <Strip/>
    if game.phase == :paused { <PauseDialog/> }
    if game.phase == :finished { <Inspection run={game.run} venue={game.venue}/> }
    <ShareDialog/>
    // A trial is part of an edit, and a link waits until that's over.
    if not editing.is_open { <LinkOpener/> }
  </main>
}
