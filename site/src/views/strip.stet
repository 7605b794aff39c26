// The van's body, unwrapped, with what each panel needs next and the harm that it has taken.
import icons { Icon }
import ../game
import ../rules/coat { Stage, full_dose }
import ../rules/panels { Panel, Side }
import ./panel_art { PanelArt }

table next_step(stage: Stage) -> Str {
  :muddy    => "needs soap"
  :soaped   => "needs scrub"
  :scrubbed => "needs rinse"
  :clean    => "clean"
}

pub view Strip() {
  <section class="strip" aria-label="The van, unwrapped">
    for side in Side.all {
      panels = Panel.all.filter(panel => panel.side == side)
      <div style.flex-grow={panels.size}>
        <h2>{side.title}</h2>
        <ul>
          for panel in panels {
            <Tile
              panel={panel}
              stage={game.run.body.stage(panel)}
              warning={game.run.body.warning(panel)}
            />
          }
        </ul>
      </div>
    }
  </section>
}

view Tile(panel: Panel, stage: Stage, warning: Int?) {
  <li class="stage-{stage.name}">
    <svg viewBox="0 0 60 70" aria-hidden="true"><PanelArt panel={panel} stage={stage}/></svg>
    <span class="sr-only">"{panel.title}: "</span>
    {next_step(stage)}
    if warning is some(harm) { <Warning panel={panel} harm={harm}/> }
  </li>
}

view Warning(panel: Panel, harm: Int) {
  <div class="harm">
    <Icon name={icons.triangle_alert}/>
    <div
      class="gauge"
      role="meter"
      aria-label="Warning: {panel.title} is turning muddy"
      aria-valuemin="0"
      aria-valuemax={full_dose}
      aria-valuenow={harm}
    >
      <div style.width="{F64(harm) / F64(full_dose) * 100.0}%"></div>
    </div>
  </div>
}
