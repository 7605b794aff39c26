// The editor's controls for adding a piece, and for adjusting the selected one.
import icons { Icon }
import ../keys
import ../rules/contact { Turning }
import ../rules/plan { Plan, most_pieces }
import ../rules/sketch { Item, Kind, Setting, Sketch }
import ../rules/spray { Liquid }

table liquid_title(liquid: Liquid) -> Str {
  :soap  => "Soap"
  :water => "Water"
  :mud   => "Mud"
}

pub fn title_of(item: Item, plan: Plan) -> Text {
  match item {
    :start => "The van’s start"
    :door => "The door"
    :piece(index) => match plan.pieces[index] {
      :nozzle(_, liquid, _, _, _) => "{liquid_title(liquid)} nozzle {index + 1}"
      :brush(_, _, _) => "Brush {index + 1}"
      :pillar(_, _) => "Pillar {index + 1}"
      :wall(_, _) => "Wall {index + 1}"
    }
  }
}

pub view AddButtons(edit sketch: Sketch) {
  <div class="add" role="group" aria-label="Add a piece">
    for kind in Kind.all {
      <button
        class="add-{kind.name}"
        aria-label="Add {kind.name}"
        disabled={@sketch.is_full()}
        on.click={@sketch.add(kind)}
      >
        <Icon name={icons.plus}/>
        {kind.title}
      </button>
    }
    <small>"{@sketch.plan.pieces.size} of {most_pieces}"</small>
  </div>
}

pub view PiecePanel(edit sketch: Sketch) {
  live items = @sketch.items()

  <section class="piece-panel" aria-label="Settings">
    <div class="which">
      // This reaches any piece, even one that's wholly under another.
      <select
        aria-label="Selected"
        value={@items.find(@sketch.selected) else 0}
        on.change={@sketch.select(@items[value])}
      >
        for index, item in @items key index {
          <option value={index}>{title_of(item, @sketch.plan)}</option>
        }
      </select>
      <button
        class="icon"
        aria-label="Remove"
        disabled={@sketch.piece() is none}
        on.click={@sketch.remove()}
      >
        <Icon name={icons.trash_2}/>
      </button>
    </div>
    match @sketch.piece() {
      some(:nozzle(_, current, _, _, _)) => <div class="segmented" role="group" aria-label="Liquid">
        for liquid in Liquid.all {
          <button aria-pressed={liquid == current} on.click={@sketch.set_liquid(liquid)}>
            {liquid_title(liquid)}
          </button>
        }
      </div>
      some(:brush(_, current, _)) => <div class="segmented" role="group" aria-label="Turning">
        for turning in Turning.all {
          <button aria-pressed={turning == current} on.click={@sketch.set_turning(turning)}>
            if turning == :clockwise { "Clockwise" } else { "Counterclockwise" }
          </button>
        }
      </div>
      else => {}
    }
    // With this key, what's half typed for one piece is never taken for the next.
    for (setting, count) in @sketch.settings() key (@sketch.selected, setting) {
      <Dial setting={setting} units={setting.in_units(count)} on.set={@sketch.set(setting, value)}/>
    }
  </section>
}

// A slider for roughly, and a field for exactly. The keyboard needs only the field.
view Dial(setting: Setting, units: F64, on.set: F64) {
  // A field can be taken away unawares, so the piece gets the nearest allowed number at every key.
  // Only the text waits until it's finished.
  var typed: F64? = units
  var before_typing = units
  fn snapped() -> F64 {
    setting.in_units(setting.nearest(@typed else @before_typing))
  }

  fn settle_on(number: F64) {
    @typed = number
    @before_typing = number
  }

  task follow_the_piece {
    restart on units

    if units != snapped() { settle_on(units) }
  }

  (least, most) = (setting.in_units(setting.limits.least), setting.in_units(setting.limits.most))

  <div class="dial">
    <label for="dial-{setting.name}">{setting.title}</label>
    <input
      type="range"
      aria-label="{setting.title} slider"
      tabindex="-1"
      min={least}
      max={most}
      step={setting.in_units(1)}
      value={units}
      on.input={on.set(value)}
      on.keydown={
        // The editor can't tell a slider from a button, and would move the piece as well.
        keys.press(:field, event)
        event.stop_propagation()
      }
    />
    <input
      type="number"
      id="dial-{setting.name}"
      min={least}
      max={most}
      step={setting.in_units(1)}
      value={edit @typed}
      on.input={on.set(snapped())}
      on.change={settle_on(snapped())}
      on.blur={settle_on(snapped())}
    />
    <small>{setting.unit}</small>
  </div>
}
