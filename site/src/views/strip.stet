// The van's body, unwrapped, with what each panel needs next.
import ../game
import ../rules/coat { Stage }
import ../rules/panels { Panel, Side }
import ./panel_art { PanelArt }

table next_step(stage: Stage) -> Str {
  :muddy    => "needs soap"
  :soaped   => "needs scrub"
  :scrubbed => "needs rinse"
  :clean    => "clean"
}

pub view Strip() {
  <section class="strip" aria-label="The van, unwrapped">
    for side in Side.all {
      panels = Panel.all.filter(panel => panel.side == side)
      <div style.flex-grow={panels.size}>
        <h2>{side.title}</h2>
        <ul>
          for panel in panels { <Tile panel={panel} stage={game.run.body.stage(panel)}/> }
        </ul>
      </div>
    }
  </section>
}

view Tile(panel: Panel, stage: Stage) {
  <li class="stage-{stage.name}">
    <svg viewBox="0 0 60 70" aria-hidden="true"><PanelArt panel={panel} stage={stage}/></svg>
    <span class="sr-only">"{panel.title}: "</span>
    {next_step(stage)}
  </li>
}
