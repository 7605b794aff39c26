// A bay of either kind, as it was when it was chosen, or a layout that's tried from the editor.
import ./bays { Bay }
import ./plan { Design, Plan, plan_of }
import ./run { Run }
import ./score { Score }
import ./shelf { MyBay, Shelf }

pub type Venue = built_in(Bay) | mine(id: Text, bay: MyBay) | trial(Design)

pub fn Venue.title(self) -> Text {
  match self {
    :built_in(bay) => bay.title
    :mine(_, bay) => bay.name
    :trial(_) => "Trial"
  }
}

pub fn Venue.par(self) -> Int? {
  match self {
    :built_in(bay) => bay.par
    :mine(_, bay) => bay.par()
    :trial(_) => none
  }
}

pub fn Venue.plan(self) -> Plan {
  match self {
    :built_in(bay) => plan_of(bay)
    :mine(_, bay) => bay.design
    :trial(design) => design
  }
}

pub fn Venue.new_run(self) -> Run {
  match self {
    :built_in(bay) => Run(bay)
    :mine(_, bay) => Run.in_design(bay.design)
    :trial(design) => Run.in_design(design)
  }
}

// A run has no other state, so the same moves then give the same wash and time.
pub proof fn a_trial_begins_as_its_saved_bay_does(tried: Design, id: Text, bay: MyBay) {
  require bay.design.is_same_as(tried)

  claim identical(Venue.trial(tried).new_run(), Venue.mine(id, bay).new_run())
}

pub proof fn a_trial_earns_two_stars_at_most(tried: Design, score: Score) {
  claim score.stars(Venue.trial(tried).par()) <= 2
}

// Only a built-in bay leads on to another.
pub fn Venue.next(self) -> Venue? {
  :built_in(bay) = self else return none
  :built_in(try Bay.all.get(Int(bay) + 1))
}

// The same bay as it's saved now, unless it has been deleted.
pub fn Venue.latest(self, shelf: Shelf) -> Venue? {
  :mine(id, _) = self else return self
  :mine(id, try shelf.bays.get(id))
}
