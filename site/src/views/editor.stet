// The screen where a bay is built.
import ../editing
import ../keys
import ../my_bays
import ../rules/plan { Fault }
import ../rules/shelf { Name, longest_name, most_bays }
import ../rules/sketch { Sketch, item_at_fault }
import ./drawing_board { DrawingBoard }
import ./piece_panel { AddButtons, PiecePanel, title_of }
import ./tap_shield { TapShield }

fn reason(fault: Fault, sketch: Sketch) -> Text {
  title = title_of(item_at_fault(fault), sketch.plan)
  match fault {
    :van_outside => "The van must start wholly inside the hall, clear of its walls."
    :in_the_way(_) => "{title} is touching the van or under it."
    :short_wall(_) => "{title} needs its ends at least 1 m apart."
  }
}

pub view Editor(edit name: Text, edit sketch: Sketch) {
  live lacks_name = editing.has_pressed_save and editing.good_name is none
  live best_trial = editing.trials.best_in(@sketch.plan)

  live problem: Text? = if editing.fault is some(fault) {
    reason(fault, @sketch)
  } else if @lacks_name {
    "Give it a name of 1 to {longest_name} characters."
  } else if editing.is_new and my_bays.shelf.is_full() {
    "My bays is full. It holds {most_bays}."
  } else {
    none
  }

  <main
    class="editor dark"
    on.keydown={keys.press(if event.in_text_field { :field } else { :editor }, event)}
  >
    <header>
      <h1>
        if editing.is_new { "New bay" } else { "Edit bay" }
      </h1>
      <input
        id="bay-name"
        aria-label="Name"
        placeholder="Name your bay"
        autocomplete="off"
        aria-invalid={@lacks_name}
        value={edit @name}
      />
      <button on.click={editing.cancel()}>"Cancel"</button>
      <button on.click={editing.start_trial()}>"Try"</button>
      <button class="primary" on.click={editing.save()}>"Save"</button>
    </header>
    <div class="advice" aria-live="polite">
      if @problem is some(problem) {
        <p class="problem">
          if editing.is_try_refused and editing.fault is not none {
            <b>"Can’t try. "</b>
          } else if editing.has_pressed_save {
            <b>"Can’t save. "</b>
          }
          {problem}
        </p>
      } else if @best_trial is none {
        <p class="keys">
          "Drag anything in the hall, or move what’s selected with the arrow keys."
        </p>
        <p class="thumbs">"Tap a piece, the van or the door, and drag to move it."</p>
      }
      if @best_trial is some(best) { <p class="best-trial">"Best trial: {best.outcome()}"</p> }
    </div>
    <DrawingBoard sketch={edit @sketch}/>
    <AddButtons sketch={edit @sketch}/>
    <PiecePanel sketch={edit @sketch}/>
    <TapShield/>
  </main>
}
