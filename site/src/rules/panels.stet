// The van's panels, and where each one is.
import ./shapes { Segment }
import ./vector { Pose, Vector, xy }

pub table Side | title: Str {
  right        | "Right side"
  front        | "Front"
  left         | "Left side"
  back         | "Back"
}

// What a panel is, whichever side it's on.
pub type Part = tail | wheel_arch | sliding_door | cab_door | wing | headlight | grille | back_door

// These are in the order of a walk round the van. `x` and `y` give the corner where a panel begins,
// in meters ahead and to the right of the van's middle. It ends where the next one begins.
pub table Panel      | title: Str           | side: Side | part: Part    | x: F64 | y: F64 {
  right_tail         | "Right tail"         | :right     | :tail         | -2.7   | 1.25
  right_wheel_arch   | "Right wheel arch"   | :right     | :wheel_arch   | -1.7   | 1.25
  right_sliding_door | "Right sliding door" | :right     | :sliding_door | -0.7   | 1.25
  right_cab_door     | "Right cab door"     | :right     | :cab_door     | 0.3    | 1.25
  right_wing         | "Right wing"         | :right     | :wing         | 1.3    | 1.25
  right_headlight    | "Right headlight"    | :front     | :headlight    | 2.3    | 1.25
  grille             | "Grille"             | :front     | :grille       | 2.7    | 0.5
  left_headlight     | "Left headlight"     | :front     | :headlight    | 2.7    | -0.5
  left_wing          | "Left wing"          | :left      | :wing         | 2.3    | -1.25
  left_cab_door      | "Left cab door"      | :left      | :cab_door     | 1.3    | -1.25
  left_sliding_door  | "Left sliding door"  | :left      | :sliding_door | 0.3    | -1.25
  left_wheel_arch    | "Left wheel arch"    | :left      | :wheel_arch   | -0.7   | -1.25
  left_tail          | "Left tail"          | :left      | :tail         | -1.7   | -1.25
  left_back_door     | "Left back door"     | :back      | :back_door    | -2.7   | -1.25
  right_back_door    | "Right back door"    | :back      | :back_door    | -2.7   | 0.0
}

pub const panel_count = 15

pub fn Panel.corner(self) -> Vector { xy(@x, @y) }

// The panel's line on the floor, facing outward.
pub fn Panel.edge(self, van: Pose) -> Segment {
  next = Panel.all[(Int(self) + 1) % panel_count]
  Segment { from: van.to_world(next.corner()), to: van.to_world(@corner()) }
}
