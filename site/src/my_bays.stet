// The shelf that the browser keeps. Each change is made to what was last saved, by any tab.
import page
import storage
import ./rules/link { SharedBay }
import ./rules/plan { Design }
import ./rules/shelf { Name, Record, Shelf, read_shelf, write_shelf }
import ./rules/trials { Trials }
import ./rules/venue { Venue }

live saved = storage.slot("bays", Shelf(), from_text: read_shelf, to_text: write_shelf)
pub live shelf = @saved.value

pub fn save(id: Str, name: Name, design: Design, may_clear: Bool, trials: Trials) {
  @saved.change(it => it.save(id, name, design, may_clear, trials))
}

pub fn delete(id: Str) { @saved.change(it => it.delete(id)) }

pub fn enter(id: Str, design: Design, score: Record) -> Bool {
  @saved.change(it => it.enter(id, design, score))
}

// Returns the bay to choose, or none if there's no room for it.
pub fn receive(shared: SharedBay) -> Venue? {
  new_id = page.uuid()
  id = try @saved.change(it => it.receive(new_id, shared))
  :mine(id, try @shelf.bays.get(id))
}
