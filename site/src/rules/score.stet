// How a finished run is judged, and the best scores so far.
import json { Json }
import ./bays { Bay }
import ./panels { Panel, panel_count }
import ./run { Run }
import ./van { ticks_a_second }

// A van that has missed no more than this many panels still earns a star.
pub const misses_for_a_star = 3

pub data Score { missed: Int, ticks: Int }
pub Score is Json

pub fn inspect(run: Run) -> Score {
  // The count is exactly the panels that are muddy or soapy.
  claim result.missed == Panel.all.count(panel => run.body.stage(panel) != :clean)
  claim 0 <= result.missed <= 15
  claim result.missed == run.body.missed().size and result.ticks == run.ticks

  Score { missed: panel_count - run.body.clean_count(), ticks: run.ticks }
}

// What's saved may have been edited by hand.
pub fn Score.is_possible(self) -> Bool { 0 <= @missed <= panel_count and @ticks > 0 }

// The time, rounded up.
pub fn Score.whole_seconds(self) -> Int { @ticks.ceil_div(ticks_a_second) }

pub fn Score.outcome(self) -> Text {
  verdict = if @missed == 0 { "Spotless" } else { "{@missed} missed" }
  "{verdict} in {clock_text(@ticks)}"
}

pub fn clock_text(ticks: Int) -> Text { "{(F64(ticks) / F64(ticks_a_second)).to_fixed(2)} s" }

expect clock_text(0) == "0.00 s" and clock_text(12305) == "123.05 s"

// A draft has no par, and nor has a trial.
pub fn Score.stars(self, par: Int?) -> Int {
  // No speed makes up for a dirty van.
  claim (result >= 2) == (@missed == 0)

  claim 0 <= result <= 3 and (result >= 1) == (@missed <= 3)
  claim (result == 3) == (@missed == 0 and par is some(seconds) and @ticks <= seconds * 100)

  if @missed == 0 {
    if par is some(seconds) and @whole_seconds() <= seconds { 3 } else { 2 }
  } else {
    if @missed <= misses_for_a_star { 1 } else { 0 }
  }
}

pub fn Score.beats(self, other: Score) -> Bool {
  claim result == ((@missed, @ticks) < (other.missed, other.ticks))

  @missed < other.missed or (@missed == other.missed and @ticks < other.ticks)
}

// The key is the bay's name.
pub data Records { scores: Map<Text, Score> = Map() }
pub Records is Json

data UnreadRecords is Json { scores: Map<Text, json.RawJson> = Map() }

// A score that can't be read, as with 1e30 missed, is left out so that the other bays keep theirs.
pub fn read_records(text: Str) -> Records? {
  var unread = try json.try_decode<UnreadRecords>(text)
  unread.scores.retain((_, score) => json.try_decode<Score>(score.text()) is not none)
  json.try_decode<Records>(json.encode(unread))
}

pub fn Records.best(self, bay: Bay) -> Score? {
  // A bay's record is what was saved for it, unless no run could have scored that.
  spec saved = @scores.get(bay.name)
  spec is_real = saved is some(score) and 0 <= score.missed <= 15 and score.ticks > 0
  claim result == if is_real { saved } else { none }

  found = try @scores.get(bay.name)
  if found.is_possible() { found } else { none }
}

pub fn Records.enter(edit self, bay: Bay, score: Score) {
  require score.is_possible()

  claim @best(bay) == score or @best(bay) == (old self).best(bay)
  claim @best(bay) is some(kept) and not score.beats(kept)

  // A record is never lost to a dirtier run, or to a slower one that's no cleaner.
  claim if (old self).best(bay) is some(was) {
    @best(bay) is some(kept) and (kept.missed, kept.ticks) <= (was.missed, was.ticks)
  }

  // Nor is it touched by a run in another bay.
  claim every other: Bay { other == bay or @best(other) == (old self).best(other) }

  if @best(bay) is some(best) and not score.beats(best) { return }
  @scores[bay.name] = score
}

// A new best never costs a star.
pub proof fn a_better_score_keeps_its_stars(better: Score, worse: Score, par: Int?) {
  require better.missed >= 0, better.beats(worse)

  claim better.stars(par) >= worse.stars(par)
}
