// The run that's on the screen, and who is driving it.
import storage
import ./editing
import ./input
import ./keys
import ./my_bays
import ./paint/effects { Effects }
import ./rules/demo
import ./rules/run { Run }
import ./rules/score { Records, Score, inspect, read_records }
import ./rules/van { Controls, tick_seconds }
import ./rules/venue { Venue }
import ./sound

// While the player is choosing a bay, a built-in one's demo does the driving.
pub type Phase = choosing | driving | paused | finished

pub var phase = Phase.choosing
pub var venue = Venue.built_in(:learner)
pub var run = Run(:learner)
pub var effects = Effects()

// The player's own bays have no demo.
pub live is_parked = @phase == :choosing and @venue is :mine(_, _)

pub live is_trial = @venue is :trial(_)

live saved = storage.slot("records", Records {}, from_text: read_records)
pub live records = @saved.value

// Whether the run that just finished beat an earlier one, and whether its bay was still there to
// take it.
pub var is_new_best = false
pub var is_recorded = true

// The time that has passed and isn't yet a whole tick.
var spare_seconds = 0.0

pub fn choose(venue: Venue) { begin(venue, :choosing) }

pub fn start(venue: Venue) {
  sound.wake()
  begin(venue, :driving)
}

// This leads from a trial to the editor, and from any other run to the menu.
pub fn leave() {
  if @is_trial { editing.leave_trial() } else { choose(@venue) }
}

fn begin(venue: Venue, first_phase: Phase) {
  @venue = venue.latest(my_bays.shelf) else return choose(:built_in(:learner))
  @run = @venue.new_run()
  @effects = Effects()
  @phase = first_phase
  sound.hush()
  forget_what_is_held()
}

pub fn pause() {
  if @phase == :driving { @phase = :paused }
  sound.hush()
  forget_what_is_held()
}

// A key or a finger that's down now may be let go where that's never heard.
fn forget_what_is_held() {
  input.release_all()
  keys.forget_presses()
}

pub fn resume() {
  if @phase == :paused { @phase = :driving }
}

pub fn advance(seconds: F64) {
  @spare_seconds += seconds
  while @spare_seconds >= tick_seconds {
    @spare_seconds -= tick_seconds
    match @phase {
      :choosing => tick_demo()
      :driving => tick_player()
      :paused | :finished => {}
    }
  }
}

fn tick(controls: Controls) {
  @run.tick(controls)
  @effects.follow(@run)
}

fn tick_demo() {
  :built_in(bay) = @venue else return
  tick(demo.controls_at(bay, @run.ticks))
  if @run.is_over() { choose(@venue) }
}

fn tick_player() {
  tick(input.controls)
  sound.follow(@run)
  if @run.is_over() { finish() }
}

fn finish() {
  // A van is inspected and recorded only once it's out.
  proved require @run.is_over()

  verdict = inspect(@run)
  @phase = :finished
  sound.hush()
  earlier = best_so_far()
  @is_recorded = record(verdict)
  @is_new_best = @is_recorded and earlier is some(best) and verdict.beats(best)

  // The run may have set a par.
  if @is_recorded and @venue.latest(my_bays.shelf) is some(latest) { @venue = latest }
}

fn best_so_far() -> Score? {
  match try @venue.latest(my_bays.shelf) {
    :built_in(bay) => @records.best(bay)
    :mine(_, bay) => bay.best
    :trial(design) => editing.trials.best_in(design)
  }
}

fn record(verdict: Score) -> Bool {
  match copy @venue {
    :built_in(bay) => {
      @saved.change(it => it.enter(bay, verdict))
      true
    }
    :mine(id, bay) => my_bays.enter(id, bay.design, verdict)
    :trial(design) => {
      editing.enter_trial(design, verdict)
      true
    }
  }
}

// A run goes on in the layout that it began in, but the menu shows a bay as it's saved now.
task follow_the_shelf {
  run while @phase == :choosing and @venue.latest(my_bays.shelf) != @venue

  choose(@venue)
}

// A key that's let go in another window is never reported, so leaving the page pauses the run.
task pause_when_away {
  loop {
    await Window.wait_for(["blur", "visibilitychange"])
    pause()
  }
}
