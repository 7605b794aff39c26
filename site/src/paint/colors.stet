// A panel takes on the color of the last machine that worked on it, in the hall and on the strip.
import ../rules/coat { Stage }
import ../rules/spray { Liquid }

pub table stage_color(stage: Stage) -> Literal {
  :muddy    => "#805632"
  :soaped   => "#ff8fd0"
  :scrubbed => "#fff0b3"
  :clean    => "#2cc4f5"
}

table channels(liquid: Liquid) -> Str {
  :soap  => "255 143 208"
  :water => "90 210 255"
  :mud   => "186 128 72"
}

pub fn liquid_color(liquid: Liquid, opacity: F64 = 1.0) -> Text {
  "rgb({channels(liquid)} / {opacity})"
}
