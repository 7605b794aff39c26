// The bar at the top between runs, with the built-in bays and the player's own.
import icons { Icon }
import page
import widgets/dialog
import ../editing
import ../game
import ../my_bays
import ../rules/bays { Bay }
import ../rules/plan { Plan, empty_plan }
import ../rules/shelf { MyBay, most_bays }
import ./sharing { ShareButton }
import ./stars { Stars }

pub view Menu() {
  <header class="menu">
    <hgroup>
      <h1>"Drift " <span>"Through"</span> " the Wash"</h1>
      <p>"The machines don’t move, so the van has to. Get every panel clean, then drive out."</p>
    </hgroup>
    <div class="bays" role="group" aria-label="Bays">
      for bay in Bay.all { <BayButton bay={bay}/> }
    </div>
    <MyBays/>
    <button class="primary start" autofocus on.click={game.start(game.venue)}>"Drive"</button>
  </header>
}

view BayButton(bay: Bay) {
  <button
    class="plain bay"
    aria-pressed={game.venue == :built_in(bay)}
    on.click={game.choose(:built_in(bay))}
  >
    <strong>{bay.title}</strong>
    if game.records.best(bay) is some(best) {
      <Stars count={best.stars(bay.par)}/>
      <small>{best.outcome()}</small>
    } else {
      <Stars count={0}/>
      <small>"Par {bay.par} s"</small>
    }
  </button>
}

fn begin_new_bay(plan: Plan) { editing.begin(page.uuid(), "", plan) }

action ask_to_delete(id: Text, name: Text) {
  skip if running

  is_sure = await dialog.confirm(
    "Delete “{name}”?",
    detail: "Its layout and its record will be gone for good.",
    accept: "Delete it",
    is_destructive: true,
  )

  if is_sure { my_bays.delete(id) }
}

view MyBays() {
  live chosen = if game.venue is :mine(id, _) { some(id) } else { none }

  // On a small screen the list scrolls, and a bay that has just been added is at its end.
  task show_chosen {
    restart on @chosen

    if @chosen is some(id) { Window.scroll_into_view("bay-{id}") }
  }

  <div class="mine-bar">
    <h2>"My bays " <small>"{my_bays.shelf.bays.size} of {most_bays}"</small></h2>
    <button disabled={my_bays.shelf.is_full()} on.click={begin_new_bay(empty_plan)}>
      <Icon name={icons.plus}/>
      "New"
    </button>
    <button disabled={my_bays.shelf.is_full()} on.click={begin_new_bay(game.venue.plan())}>
      <Icon name={icons.copy_icon}/>
      "Copy"
    </button>
    if game.venue is :mine(id, bay) {
      <button on.click={editing.begin(id, bay.name, bay.design)}>
        <Icon name={icons.pencil}/>
        "Edit"
      </button>
      <ShareButton bay={bay}/>
      <button on.click={ask_to_delete(id, bay.name)}><Icon name={icons.trash_2}/>"Delete"</button>
    }
  </div>
  if not my_bays.shelf.bays.is_empty() {
    <div class="mine" role="group" aria-label="My bays">
      for id, bay in my_bays.shelf.bays {
        <MyBayButton id={id} bay={bay} is_chosen={@chosen == id}/>
      }
    </div>
  }
}

view MyBayButton(id: Str, bay: MyBay, is_chosen: Bool) {
  <button
    id="bay-{id}"
    class="plain bay"
    aria-pressed={is_chosen}
    on.click={game.choose(:mine(id, bay))}
  >
    <strong>{bay.name}</strong>
    <Stars count={if bay.best is some(best) { best.stars(bay.par()) } else { 0 }}/>
    <small>
      if bay.par() is some(par) { "Par {par} s" } else { <em>"Draft"</em> }
      if bay.best is some(best) { " · {best.outcome()}" }
    </small>
  </button>
}
