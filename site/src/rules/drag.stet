// What a mouse or a finger takes hold of in the editor, and what moving it does.
import ./plan { places_a_meter }
import ./sketch { Item, Sketch }
import ./vector { Vector, toward }

// A selected wall can also be held by either end, and a selected nozzle by its aim.
pub type Hold = whole | from | to | aim

const aim_handle_distance = 4.0

pub fn handles(sketch: Sketch) -> List<(Hold, Vector)> {
  match sketch.piece() {
    some(:wall(from, to)) => [(:from, from.point()), (:to, to.point())]
    some(:nozzle(at, _, aim, _, _)) => [
      (:aim, at.point() + toward(F64(aim).to_radians()) * aim_handle_distance),
    ]
    else => []
  }
}

// The nearest item within `slack` meters. Where several cover the point, it's the one whose middle
// is nearest, so a small piece can be picked from inside a large one. The selected one wins a tie.
pub fn item_at(sketch: Sketch, point: Vector, slack: F64) -> Item? {
  near = sketch.items().filter(item => sketch.outline(item).distance_to(point) <= slack)
  near.min_by(item => {
    outline = sketch.outline(item)
    gap = outline.distance_to(point)
    (max(gap, 0.0), gap + outline.radius, item != sketch.selected)
  })
}

// A handle yields to the middle of its own piece, or a short wall could never be moved whole.
fn handle_at(sketch: Sketch, point: Vector, slack: F64) -> Hold? {
  (hold, place) = try handles(sketch).min_by(((_, other)) => (other - point).length())
  middle = sketch.outline(sketch.selected).spine.middle()
  if (place - point).length() <= min(slack, (middle - point).length()) { hold } else { none }
}

pub type Drag { hold: Hold, origin: Vector, before: Sketch }

// Selects what's at the point, if anything is, and begins to drag it.
pub fn grab(edit sketch: Sketch, point: Vector, slack: F64) -> Drag? {
  claim sketch.plan == old sketch.plan

  hold = handle_at(sketch, point, slack) else :whole
  if hold == :whole { sketch.select(try item_at(sketch, point, slack)) }
  Drag { hold, origin: point, before: sketch }
}

// The sketch as it is with the pointer at `point`. What's held keeps its distance from the pointer.
pub fn Drag.sketch_at(self, point: Vector) -> Sketch {
  var sketch = copy @before
  spine = sketch.outline(sketch.selected).spine
  moved = point - @origin
  match @hold {
    :whole => sketch.shift(in_places(moved.x), in_places(moved.y))
    :from => {
      sketch.set(:x, spine.from.x + moved.x)
      sketch.set(:y, spine.from.y + moved.y)
    }
    :to => {
      sketch.set(:end_x, spine.to.x + moved.x)
      sketch.set(:end_y, spine.to.y + moved.y)
    }

    // A nozzle's outline ends at its mouth.
    :aim => sketch.set(:aim, (point - spine.to).angle().to_degrees())
  }

  sketch
}

fn in_places(meters: F64) -> Int { (meters * F64(places_a_meter)).round().to_int_clamped() }
