// The four bays of the wash, and where their machines stand.
import ./contact { Brush }
import ./floor { hall_depth, hall_width }
import ./shapes { Segment, Solid, pillar }
import ./spray { Nozzle }
import ./vector { Vector, xy }

pub const door_width = 7.0

// A spotless wash within `par` seconds earns all three stars.
pub table Bay | title: Str      | par: Int | hint: Str {
  learner     | "Learner Lane"  | 20       | "Almost a normal car wash, but the brushes only reach your sides."
  lopsided    | "Lopsided"      | 30       | "They only installed half of it. Spin to share it round."
  backward    | "Back to Front" | 40       | "The rinse comes first and the soap last. Double back."
  burst       | "Burst Main"    | 40       | "Mud is spraying across the way out. Hurry for the shelter of the wall."
}

// `exit` is the middle of the door in the east wall.
pub data Layout {
  start: Vector,
  exit: Vector,
  nozzles: List<Nozzle>,
  brushes: List<Brush>,
  obstacles: List<Solid> = [],
}

pub fn wall(from: Vector, to: Vector) -> Solid {
  Solid { spine: Segment { from, to }, radius: 0.35 }
}

// The hall's own walls, and whatever stands inside them.
pub fn Layout.walls(self) -> List<Solid> {
  claim result.size == 5 + @obstacles.size and identical(result[5..], @obstacles[..])

  (east, south) = (F64(hall_width), F64(hall_depth))
  jamb = xy(0, door_width / 2.0)
  corners = [@exit - jamb, xy(east, 0), xy(0, 0), xy(0, south), xy(east, south), @exit + jamb]
  List.filled_by(corners.size - 1, i => wall(corners[i], corners[i + 1])) + @obstacles
}

pub fn Bay.layout(self) -> Layout {
  match self {
    :learner => learner_lane
    :lopsided => lopsided
    :backward => back_to_front
    :burst => burst_main
  }
}

const learner_lane = Layout {
  start: xy(4, 12),
  exit: xy(52, 12),
  nozzles: [
    Nozzle { liquid: :soap, position: xy(13, 6), aim: 90 },
    Nozzle { liquid: :soap, position: xy(13, 18), aim: -90 },
    Nozzle { liquid: :water, position: xy(42, 6), aim: 90 },
    Nozzle { liquid: :water, position: xy(42, 18), aim: -90 },
  ],
  brushes: [
    Brush { center: xy(27, 9), turning: :counterclockwise },
    Brush { center: xy(27, 15), turning: :clockwise },
  ],
}

const lopsided = Layout {
  start: xy(4, 7),
  exit: xy(52, 6),
  nozzles: [
    Nozzle { liquid: :soap, position: xy(13, 1), aim: 90, spread: 66, reach: 9.5 },
    Nozzle { liquid: :water, position: xy(44, 23), aim: -100, spread: 66, reach: 9.5 },
  ],
  brushes: [Brush { center: xy(29, 14), turning: :clockwise, radius: 2.8 }],
  obstacles: [wall(xy(21, 0), xy(21, 8)), wall(xy(37, 24), xy(37, 18))],
}

const back_to_front = Layout {
  start: xy(4, 19.5),
  exit: xy(52, 19.5),
  nozzles: [
    Nozzle { liquid: :water, position: xy(3, 2), aim: 45, reach: 11 },
    Nozzle { liquid: :water, position: xy(15, 1), aim: 110, reach: 10 },
    Nozzle { liquid: :soap, position: xy(51, 7), aim: 180, spread: 60, reach: 11 },
  ],
  brushes: [
    Brush { center: xy(32, 9.5), turning: :counterclockwise, radius: 2.4 },
    Brush { center: xy(24, 4.5), turning: :clockwise, radius: 2.4 },
  ],
  obstacles: [wall(xy(17, 15), xy(37, 15)), pillar(xy(47.5, 7), 0.55), pillar(xy(9, 14), 0.9)],
}

const burst_main = Layout {
  start: xy(4, 4.5),
  exit: xy(52, 19.5),
  nozzles: [
    Nozzle { liquid: :soap, position: xy(1, 17), aim: 0, reach: 10.5 },
    Nozzle { liquid: :water, position: xy(33, 1), aim: 100, spread: 60, reach: 9.5 },
    Nozzle { liquid: :mud, position: xy(46, 7), aim: 95, spread: 70, reach: 13 },
    Nozzle { liquid: :mud, position: xy(29, 23), aim: -90, spread: 40, reach: 6.5 },
  ],
  brushes: [
    Brush { center: xy(18, 19), turning: :counterclockwise, radius: 2.3 },
    Brush { center: xy(23, 11), turning: :clockwise, radius: 2.3 },
  ],
  obstacles: [
    wall(xy(0, 9.5), xy(11, 9.5)), wall(xy(42.5, 15), xy(52, 15)), pillar(xy(22, 3), 0.9),
  ],
}
