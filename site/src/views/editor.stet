// The screen where a bay is built. Nothing is kept until Save.
import unicode
import widgets/dialog
import ../game
import ../input
import ../my_bays
import ../rules/plan { Design, Fault, Plan }
import ../rules/shelf { MyBay, Name, longest_name, most_bays }
import ../rules/sketch { Sketch, item_at_fault }
import ../rules/trials { Trials }
import ./drawing_board { DrawingBoard }
import ./piece_panel { AddButtons, PiecePanel, title_of }
import ./tap_shield { TapShield }

fn reason(fault: Fault, sketch: Sketch) -> Text {
  title = title_of(item_at_fault(fault), sketch.plan)
  match fault {
    :van_outside => "The van must start wholly inside the hall, clear of its walls."
    :in_the_way(_) => "{title} is touching the van or under it."
    :short_wall(_) => "{title} needs its ends at least 1 m apart."
  }
}

// Keys that no field has taken work on whatever is selected.
fn press_key(edit sketch: Sketch, event: KeyEvent) {
  if input.swallow_if_left_over(event) { return }
  if event.in_text_field or input.is_for_browser(event) { return }

  // This stops a held key from pressing a button again. The editor has no use for a command.
  _ = input.fresh_press(event)
  match event.key {
    "ArrowLeft" => sketch.shift(-1, 0)
    "ArrowRight" => sketch.shift(1, 0)
    "ArrowUp" => sketch.shift(0, -1)
    "ArrowDown" => sketch.shift(0, 1)
    "Delete" | "Backspace" => if not event.repeat { sketch.remove() }
    else => return
  }

  event.prevent_default()
}

// `id` is the bay to change, or a fresh one for a new bay.
pub data Job { id: Text, name: Text, plan: Plan }

// During a trial, `children` is drawn in the editor's place, and its vars wait as they are.
pub view Editor(job: Job, children: view(), on.close) {
  var name = job.name
  var sketch = Sketch(job.plan)
  var has_pressed_save = false
  var is_try_refused = false
  live fault = @sketch.plan.faults().first()
  live good_name = Name.of(unicode.trim(@name))
  live best_trial = game.trials.best_in(@sketch.plan)
  live is_new = not my_bays.shelf.bays.has(job.id)

  live problem: Text? = if @fault is some(fault) {
    reason(fault, @sketch)
  } else if @has_pressed_save and @good_name is none {
    "Give it a name of 1 to {longest_name} characters."
  } else if @is_new and my_bays.shelf.is_full() {
    "My bays is full. It holds {most_bays}."
  } else {
    none
  }

  // If the layout can't be driven, this selects what's at fault.
  fn checked_design() -> Design? {
    if @fault is some(fault) { @sketch.select(item_at_fault(fault)) }
    Design.of(@sketch.plan)
  }

  fn try_out() {
    @is_try_refused = @fault is not none
    if checked_design() is some(design) { game.start_trial(design) }
  }

  action save() {
    skip if running

    @has_pressed_save = true
    @is_try_refused = false
    design = checked_design() else return
    title = @good_name else return Window.focus("bay-name")
    bay = await save_after_warning(job.id, title, design, game.trials) else return
    game.choose(:mine(job.id, bay))
    await on.close()
  }

  if game.is_trial {
    children()
    return
  }

  <main class="editor dark" on.keydown={press_key(edit @sketch, event)}>
    <header>
      <h1>
        if @is_new { "New bay" } else { "Edit bay" }
      </h1>
      <input
        id="bay-name"
        aria-label="Name"
        placeholder="Name your bay"
        autocomplete="off"
        aria-invalid={@has_pressed_save and @good_name is none}
        value={edit @name}
      />
      <button on.click={on.close()}>"Cancel"</button>
      <button on.click={try_out()}>"Try"</button>
      <button class="primary" on.click={save()}>"Save"</button>
    </header>
    <div class="advice" aria-live="polite">
      if @problem is some(problem) {
        <p class="problem">
          if @is_try_refused and @fault is not none {
            <b>"Can’t try. "</b>
          } else if @has_pressed_save {
            <b>"Can’t save. "</b>
          }
          {problem}
        </p>
      } else if @best_trial is none {
        <p class="keys">
          "Drag anything in the hall, or move what’s selected with the arrow keys."
        </p>
        <p class="thumbs">"Tap a piece, the van or the door, and drag to move it."</p>
      }
      if @best_trial is some(best) { <p class="best-trial">"Best trial: {best.outcome()}"</p> }
    </div>
    <DrawingBoard sketch={edit @sketch}/>
    <AddButtons sketch={edit @sketch}/>
    <PiecePanel sketch={edit @sketch}/>
    <TapShield/>
  </main>
}

// Returns the bay as it's now saved, or none if it wasn't saved.
fn save_after_warning(id: Text, name: Name, design: Design, trials: Trials) -> MyBay? {
  my_bays.save(id, name, design, false, trials) catch refusal {
    if refusal == :full { return none }
    cleared = MyBay { name, design, best: trials.best_in(design) }
    sequel = if cleared.par() is some(par) {
      "Your best trial will be its new record, and its par will be {par} s."
    } else {
      "It will be a draft until you wash it spotless."
    }

    is_sure = await dialog.confirm(
      "Save the changed layout?",
      detail: "This clears the bay’s record and par. {sequel}",
      accept: "Save and clear",
      decline: "Keep editing",
      is_destructive: true,
    )

    if not is_sure { return none }
    my_bays.save(id, name, design, true, trials) catch _ { return none }
  }

  my_bays.shelf.bays.get(id)
}
