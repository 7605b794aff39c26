// The engine, the spray, and a note for each panel that changes. All of it is synthesized.
import browser
import random
import storage
import ./rules/coat { Stage }
import ./rules/panels { Panel }
import ./rules/run { Run }

data Speakers { context: AudioContext, engine: OscillatorNode, hum: GainNode, hiss: GainNode }

var speakers: Speakers? = none

live preference = storage.slot("sound", true)
pub live is_on = @preference.value

pub fn toggle() { @preference.set(not @is_on) }

// Another tab can turn the sound off too.
task hush_when_off {
  run while not @is_on

  hush()
}

// A browser allows sound only after a click or a key press, so call this from one.
pub fn wake() {
  if @speakers is not none or not window.supports("AudioContext") { return }
  context = AudioContext()
  engine = OscillatorNode(context, frequency: 40, type: :sawtooth)
  hum = start_muffled(context, engine, 260)
  hiss = start_muffled(context, noise(context), 3500)
  @speakers = Speakers { context, engine, hum, hiss }
}

fn noise(context: AudioContext) -> AudioBufferSourceNode {
  samples = 22050
  var rng = random.new(1)
  buffer = context.create_buffer(1, samples, samples)
  buffer.copy_to_channel(List.filled_by(samples, _ => F32(rng.float() * 2.0 - 1.0)), 0)
  AudioBufferSourceNode(context, buffer: buffer, loop_value: true)
}

// The source plays for good, but is silent until the result is turned up.
fn start_muffled(context: AudioContext, source: AudioScheduledSourceNode, cutoff: F64) -> GainNode {
  muffler = BiquadFilterNode(context, frequency: cutoff)
  volume = GainNode(context, gain: 0)
  source.connect(muffler)
  muffler.connect(volume)
  volume.connect(context.destination)
  source.start()
  volume
}

// Call this after each tick that the player drives.
pub fn follow(run: Run) {
  // A muted game plays nothing, whatever happens in the run.
  claim if not old @is_on {
    play_note never called and play_engine_and_spray never called
  }

  if not @is_on { return }
  Speakers { context, .. } = @speakers else return
  if run.ticks % 5 == 1 { play_engine_and_spray(run) }
  if run.impact > 1.5 { play_note(context, 75, min(run.impact * 0.06, 0.4)) }
  if run.changed.first() is some(panel) { play_note(context, pitch_for(run, panel), 0.09) }
}

fn play_engine_and_spray(run: Run) {
  Speakers { context, engine, hum, hiss } = @speakers else return
  pitch = 40.0 + run.van.velocity.length() * 6.0 + run.van.spin.abs() * 12.0
  engine.frequency.set_target_at_time(pitch, context.current_time, 0.05)
  splashes = run.fans.sum(fan => fan.jets.count(jet => jet.panel is not none)) + run.rubs.size * 8
  hum.gain.set_target_at_time(0.06, context.current_time, 0.05)

  // No built-in bay gets this loud, but two dozen nozzles would be five times louder.
  hiss.gain.set_target_at_time(min(F64(splashes) * 0.003, 0.2), context.current_time, 0.05)
}

pub fn hush() {
  Speakers { context, hum, hiss, .. } = @speakers else return
  for volume in [hum, hiss] {
    volume.gain.set_target_at_time(0, context.current_time, 0.05)
  }
}

table lowest_note(stage: Stage) -> F64 {
  :muddy    => 98.0
  :soaped   => 262.0
  :scrubbed => 330.0
  :clean    => 523.0
}

// The notes climb as more of the van reaches a stage.
fn pitch_for(run: Run, panel: Panel) -> F64 {
  stage = run.body.stage(panel)
  alike = Panel.all.count(other => run.body.stage(other) == stage)
  lowest_note(stage) * (F64(alike) / 12.0).exp2()
}

fn play_note(context: AudioContext, frequency: F64, loudness: F64) {
  now = context.current_time
  tone = OscillatorNode(context, frequency: frequency, type: :triangle)
  volume = GainNode(context)
  volume.gain.set_value_at_time(loudness, now)
  volume.gain.exponential_ramp_to_value_at_time(0.001, now + 0.25)
  tone.connect(volume)
  volume.connect(context.destination)
  tone.start(now)
  tone.stop(now + 0.25)
}
