// The edit that's under way. A trial keeps all of it. Save keeps the name, the layout and that
// layout's best trial, and Cancel keeps nothing.
import unicode
import widgets/dialog
import ./game
import ./my_bays
import ./rules/plan { Design, Plan, empty_plan }
import ./rules/shelf { MyBay, Name, Record }
import ./rules/sketch { Sketch, item_at_fault }
import ./rules/trials { Trials }
import ./rules/venue { Venue }
import ./views/editor { Editor }

// An edit stays open during its trials. `begin` sets all of these vars afresh.
pub var is_open = false

// The bay to change, or a fresh id for a new bay.
var id = ""
var name = ""
var sketch = Sketch(empty_plan)
pub var trials = Trials()

// The bay that's chosen on the menu, whose place in the game a trial takes for a while.
var chosen = Venue.built_in(:learner)

// These decide how the editor words a problem.
pub var has_pressed_save = false
pub var is_try_refused = false

pub live is_new = not my_bays.shelf.bays.has(@id)
pub live fault = @sketch.plan.faults().first()
pub live good_name = Name.of(unicode.trim(@name))

// Only this file can change the name and the sketch, so it's here that the editor is tied to them.
pub view CurrentEditor() {
  <Editor name={edit @name} sketch={edit @sketch}/>
}

pub fn begin(id: Text, name: Text, plan: Plan) {
  @is_open = true
  @id = id
  @name = name
  @sketch = Sketch(plan)
  @trials = Trials()
  @chosen = game.venue
  @has_pressed_save = false
  @is_try_refused = false
}

pub fn shift_selected(across: Int, down: Int) { @sketch.shift(across, down) }
pub fn remove_selected() { @sketch.remove() }

pub fn cancel() { @is_open = false }

// If the layout can't be driven, this selects what's at fault.
fn checked_design() -> Design? {
  if @fault is some(fault) { @sketch.select(item_at_fault(fault)) }
  Design.of(@sketch.plan)
}

pub fn start_trial() {
  @is_try_refused = @fault is not none
  design = checked_design() else return

  // Another tab may have changed or deleted the chosen bay since the edit began.
  @chosen = game.venue
  game.start(:trial(design))
}

pub fn enter_trial(design: Design, score: Record) { @trials.enter(design, score) }

pub fn leave_trial() { game.choose(@chosen) }

pub action save() {
  skip if running

  @has_pressed_save = true
  @is_try_refused = false
  design = checked_design() else return
  title = @good_name else return Window.focus("bay-name")
  bay = await save_after_warning(@id, title, design, @trials) else return
  game.choose(:mine(@id, bay))
  @is_open = false
}

// Returns the bay as it's now saved, or none if it wasn't saved.
fn save_after_warning(id: Text, name: Name, design: Design, trials: Trials) -> MyBay? {
  my_bays.save(id, name, design, false, trials) catch refusal {
    if refusal == :full { return none }
    cleared = MyBay { name, design, best: trials.best_in(design) }
    sequel = if cleared.par() is some(par) {
      "Your best trial will be its new record, and its par will be {par} s."
    } else {
      "It will be a draft until you wash it spotless."
    }

    is_sure = await dialog.confirm(
      "Save the changed layout?",
      detail: "This clears the bay’s record and par. {sequel}",
      accept: "Save and clear",
      decline: "Keep editing",
      is_destructive: true,
    )

    if not is_sure { return none }
    my_bays.save(id, name, design, true, trials) catch _ { return none }
  }

  my_bays.shelf.bays.get(id)
}
