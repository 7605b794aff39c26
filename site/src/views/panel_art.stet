// A picture of one panel, 60 wide and 70 high. The strip and the inspection's photos share it.
import ../paint/colors { stage_color }
import ../paint/drawing { scatter }
import ../rules/coat { Stage }
import ../rules/panels { Panel, Part }

// These are drawn for the van's right half, and mirrored for its left.
table outline(part: Part) -> Str {
  :tail                                   => "M60 3H12Q3 3 3 12V58H60Z"
  :wheel_arch or :sliding_door or :grille => "M0 3H60V58H0Z"
  :cab_door                               => "M0 3H46Q55 3 60 11V58H0Z"
  :wing                                   => "M0 11L14 30L48 34Q57 36 57 44V58H0Z"
  :headlight                              => "M60 3H28Q18 3 16 12L10 34V58H60Z"
  :back_door                              => "M0 3H44Q54 3 54 13V58H0Z"
}

table windows(part: Part) -> Str {
  :sliding_door => "M9 10H51V27H9Z"
  :cab_door     => "M8 10H45L54 20V30H8Z"
  :headlight    => "M60 9H25L19 29H60Z"
  :grille       => "M0 9H60V29H0Z"
  :back_door    => "M7 10H44V27H7Z"
  else          => ""
}

table trim(part: Part) -> Str {
  :tail         => "M3 55H24M16 31H60"
  :wheel_arch   => "M0 31H60"
  :sliding_door => "M42 35H52"
  :cab_door     => "M8 36H18"
  :wing         => "M47 55H57"
  :headlight    => "M10 55H60"
  :grille       => "M10 37H50M10 42H50M10 47H50M0 55H60"
  :back_door    => "M6 33V41M0 55H54"
}

pub view PanelArt(panel: Panel, stage: Stage) {
  <g class="panel-art" transform={if panel.y < 0.0 { "matrix(-1 0 0 1 60 0)" } else { "scale(1)" }}>
    <path class="paint" d={outline(panel.part)} fill={stage_color(stage)}/>
    <path class="glass" d={windows(panel.part)}/>
    <path class="trim" d={trim(panel.part)}/>
    <Fittings part={panel.part}/>
    <Coating panel={panel} stage={stage}/>
  </g>
}

view Fittings(part: Part) {
  if part is :wheel_arch | :wing {
    <circle class="tire" cx="28" cy="57" r="12"/>
    <circle cx="28" cy="57" r="5" fill="#c4d6e4"/>
  }
  if part is :headlight | :back_door {
    <rect class="tire" x="24" y="58" width="16" height="11" rx="3"/>
  }
  if part == :headlight { <circle class="lamp" cx="31" cy="42" r="7" fill="#fffbe6"/> }
  if part == :tail {
    <rect class="lamp" x="3" y="34" width="6" height="14" fill="#ff4d4d"/>
  }
  if part == :back_door {
    <rect class="lamp" x="46" y="34" width="8" height="14" fill="#ff4d4d"/>
  }
}

// Each stage has a texture as well as a color.
view Coating(panel: Panel, stage: Stage) {
  if stage == :clean {
    <path class="glint" d="M46 36l2 6 6 2-6 2-2 6-2-6-6-2 6-2Z" fill="white"/>
    return
  }

  top = if panel.part == :wing { 35.0 } else { 16.0 }
  (count, size) = if stage == :scrubbed { (14, 2.0) } else { (7, 4.5) }

  for blob in 0..count {
    seed = Int(panel) * 100 + blob * 3
    <circle
      class="blob-{stage.name}"
      cx={14.0 + scatter(seed) * 36.0}
      cy={top + scatter(seed + 1) * (52.0 - top)}
      r={1.5 + scatter(seed + 2) * size}
    />
  }
}
