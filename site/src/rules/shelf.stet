// The player's own bays, with their records and pars.
import json { Json }
import ./link { SharedBay }
import ./plan { Design }
import ./score { Score }
import ./trials { Trials }

pub const most_bays = 12
pub const longest_name = 24

pub type Name = Text where 1 <= it.char_count() <= longest_name
pub type Par = Int where it >= 1
pub type Record = Score where it.is_possible()

// `sent_par` came in a link. It and the record were both earned in this design.
pub data MyBay { name: Name, design: Design, sent_par: Par? = none, best: Record? = none }

// A bay with no par is a draft.
pub fn MyBay.par(self) -> Par? {
  claim if @sent_par is not none {
    result == @sent_par
  } else if @best is some(score) and score.missed == 0 {
    result is some(seconds) and (seconds - 1) * 100 < score.ticks <= seconds * 100
  } else {
    result is none
  }

  if @sent_par is not none { return @sent_par }
  best = try @best
  if best.missed == 0 { best.whole_seconds() } else { none }
}

// A par that a player has set is never one that their own record misses.
pub proof fn an_own_par_can_be_met(bay: MyBay) {
  require bay.sent_par is none, bay.par() is not none

  claim bay.best is some(best) and best.stars(bay.par()) == 3
}

// The key is an id that a bay keeps for good, since names change and needn't be unique.
pub type Shelf { pub readonly bays: Map<Text, MyBay> = Map() }
  claim @bays.size <= 12

pub Shelf is Json

pub fn Shelf.new() -> Shelf { Shelf {} }

pub fn Shelf.is_full(self) -> Bool { @bays.size >= most_bays }

pub type Refusal = full | would_clear_record

spec fn differs_only_at(id: Str, before: Shelf, after: Shelf) -> Bool {
  every other: Text {
    other == id or after.bays.get(other) == before.bays.get(other)
  }
}

// Saves a bay, or adds it if there's none with that id, and enters the best trial of its layout
// like any other run. `may_clear` says that the player has been warned.
pub fn Shelf.save(edit self, id: Str, name: Name, design: Design, may_clear: Bool, trials: Trials) {
  spec was = (old self).bays.get(id)
  spec trial = trials.best_in(design)
  claim differs_only_at(id, old self, self)
  claim if fails { identical(self, old self) }
  claim (fails :full) == (was is none and (old self).bays.size == 12)

  // A trial, however good, doesn't stand in for the warning.
  claim (fails :would_clear_record)
    == (not may_clear
      and was is some(bay)
      and not bay.design.is_same_as(design)
      and (bay.best is not none or bay.par() is not none))

  // An unchanged layout keeps its sender's par, and its record unless the trial is better. Any
  // other has only what its own trial earned.
  claim if succeeds {
    @bays.get(id)
      == if was is some(bay) and bay.design.is_same_as(design) {
        is_better = trial is some(score) and (bay.best is not some(best) or score.beats(best))
        MyBay { ..bay, name, best: if is_better { trial } else { bay.best } }
      } else {
        MyBay { name, design, sent_par: none, best: trial }
      }
  }

  @put(id, name, design, may_clear)
  if trials.best_in(design) is some(score) { _ = @enter(id, design, score) }
}

fn Shelf.put(edit self, id: Str, name: Name, design: Design, may_clear: Bool) {
  if edit @bays.get(id) is some(bay) {
    if bay.design.is_same_as(design) {
      bay.name = name
      return
    }

    if not may_clear and (bay.best is not none or bay.sent_par is not none) {
      fail Refusal.would_clear_record
    }
  } else if @is_full() {
    fail Refusal.full
  }

  @bays[id] = MyBay { name, design }
}

pub fn Shelf.delete(edit self, id: Str) {
  claim not @bays.has(id) and differs_only_at(id, old self, self)

  @bays.retain((other, _) => other != id)
}

// Enters a run that was driven in `design`. Returns false if the bay no longer has that layout.
pub fn Shelf.enter(edit self, id: Str, design: Design, score: Record) -> Bool {
  spec was = (old self).bays.get(id)
  claim differs_only_at(id, old self, self)
  claim result == (was is some(bay) and bay.design.is_same_as(design))
  claim if not result { identical(self, old self) }

  // The record is the cleanest run, and of those the fastest. Nothing else changes.
  claim if result and was is some(bay) {
    is_worse = bay.best is some(best) and (best.missed, best.ticks) <= (score.missed, score.ticks)
    @bays.get(id) == if is_worse { bay } else { MyBay { ..bay, best: score } }
  }

  edit bay = @bays.get(id) else return false
  if not bay.design.is_same_as(design) { return false }
  if bay.best is some(best) and not score.beats(best) { return true }
  bay.best = score
  true
}

// Takes in a bay from a link, and returns the id of the bay to choose. That's none if there's no
// room.
pub fn Shelf.receive(edit self, new_id: Str, shared: SharedBay) -> Text? {
  require not @bays.has(new_id)

  // No link alters a bay that's already here.
  claim every id, bay in (old self).bays { @bays.get(id) == bay }

  spec is_known = any _, bay in (old self).bays { bay.design.is_same_as(shared.design) }
  claim if is_known {
    identical(self, old self)
      and result is some(id)
      and @bays.get(id) is some(bay)
      and bay.design.is_same_as(shared.design)
  } else if (old self).bays.size == 12 {
    identical(self, old self) and result is none
  } else {
    result == new_id
      and differs_only_at(new_id, old self, self)
      and @bays.get(new_id)
        == MyBay { name: shared.name, design: shared.design, sent_par: shared.par, best: none }
  }

  for id, bay in @bays {
    if bay.design.is_same_as(shared.design) { return id }
  }

  if @is_full() { return none }
  @bays[new_id] = MyBay { name: shared.name, design: shared.design, sent_par: shared.par }
  new_id
}

// Each bay is saved on a line of its own, so that no damage to one stops the others being read.
data SavedBay {
  id: Text,
  name: Name,
  design: Design,
  sent_par: Par? = none,
  best: json.RawJson? = none,
}

SavedBay is Json { is_saved = true }

pub fn write_shelf(shelf: Shelf) -> Text {
  lines = shelf.bays.map((id, bay) => {
    MyBay { name, design, sent_par, .. } = bay
    json.encode(SavedBay {
      id,
      name,
      design,
      sent_par,
      best: bay.best.map(score => json.encode_raw(score)),
    })
  })

  lines.join("\n")
}

pub fn read_shelf(text: Str) -> Shelf? {
  var shelf = Shelf()
  for line in text.lines() {
    SavedBay { id, name, design, sent_par, best } = json.try_decode<SavedBay>(line) else continue
    if shelf.is_full() or shelf.bays.has(id) { continue }
    shelf.bays[id] = MyBay { name, design, sent_par, best: read_record(best) }
  }

  shelf
}

// As in a built-in bay, a record that's unreadable or impossible counts as none.
fn read_record(saved: json.RawJson?) -> Record? {
  Record.of(try json.try_decode<Score>((try saved).text()))
}
