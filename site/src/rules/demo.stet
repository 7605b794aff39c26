// A spotless run of each bay, which plays under the menu. Any change to the handling or to a layout
// calls for new moves.
import ./bays { Bay }
import ./van { Controls }

pub const ticks_a_move = 30

// The letters lie as they do on a keyboard. q, w and e go forward, a, s and d coast, and z, x and c
// go back, each to the left, straight or to the right. A capital adds the handbrake.
table moves(bay: Bay) -> Str {
  :learner  => "qqwwweeqqwwwEwqwqwweewz"
  :lopsided => "wwwqeeEEEEzxxxcxxxzxxcQqqqqqqwqqQQQweeeeeeeeeq"
  :backward => "qwwqqwwwwewwwwwewwQQQQQwwweeweEEzQQqqaQqEewwwweEeeEeeewwwewwqqwewwwewz"
  :burst    => "qwweweeeeewQQQQQEeeeEeeEEzzEweqwwwwwwweeeqEwEEQqqqwwwqqwwwqz"
}

pub fn controls_at(bay: Bay, tick: Int) -> Controls {
  move = moves(bay).bytes.get(tick / ticks_a_move) else return Controls {}
  controls_for(move)
}

pub fn controls_for(move: u8) -> Controls {
  Controls {
    pedal: if "qweQE".has(move) { 1 } else if "zxc".has(move) { -1 } else { 0 },
    steering: if "edcE".has(move) { 1 } else if "qazQ".has(move) { -1 } else { 0 },
    handbrake: move is 'A'..='Z',
  }
}
