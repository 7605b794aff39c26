// The run that's on the screen, and who is driving it.
import storage
import ./input
import ./paint/effects { Effects }
import ./rules/bays { Bay }
import ./rules/demo
import ./rules/run { Run }
import ./rules/score { Records, inspect, read_records }
import ./rules/van { Controls, tick_seconds }
import ./sound

// While the player is choosing a bay, its demo does the driving.
pub type Phase = choosing | driving | paused | finished

pub var phase = Phase.choosing
pub var bay = Bay.learner
pub var run = Run(:learner)
pub var effects = Effects()

live saved = storage.slot("records", Records {}, from_text: read_records)
pub live records = @saved.value

// Whether the run that just finished beat an earlier one.
pub var is_new_best = false

// The time that has passed and isn't yet a whole tick.
var spare_seconds = 0.0

pub fn choose(bay: Bay) { begin(bay, :choosing) }

pub fn start(bay: Bay) {
  sound.wake()
  begin(bay, :driving)
}

fn begin(bay: Bay, first_phase: Phase) {
  @bay = bay
  @run = Run(bay)
  @effects = Effects()
  @phase = first_phase
  sound.hush()
  input.release_all()
}

pub fn pause() {
  if @phase == :driving { @phase = :paused }
  sound.hush()
  input.release_all()
}

pub fn resume() {
  if @phase == :paused { @phase = :driving }
}

pub fn advance(seconds: F64) {
  @spare_seconds += seconds
  while @spare_seconds >= tick_seconds {
    @spare_seconds -= tick_seconds
    match @phase {
      :choosing => tick_demo()
      :driving => tick_player()
      :paused | :finished => {}
    }
  }
}

fn tick(controls: Controls) {
  @run.tick(controls)
  @effects.follow(@run)
}

fn tick_demo() {
  tick(demo.controls_at(@bay, @run.ticks))
  if @run.is_over() { choose(@bay) }
}

fn tick_player() {
  tick(input.controls)
  sound.follow(@run)
  if @run.is_over() { finish() }
}

fn finish() {
  // A van is inspected and recorded only once it's out.
  proved require @run.is_over()

  (driven, verdict) = (@bay, inspect(@run))
  @phase = :finished
  sound.hush()
  @is_new_best = @records.best(driven) is some(best) and verdict.beats(best)
  @saved.change(it => it.enter(driven, verdict))
}

// A key that's let go in another window is never reported, so leaving the page pauses the run.
task pause_when_away {
  loop {
    await Window.wait_for(["blur", "visibilitychange"])
    pause()
  }
}
