import ./plan { Piece, Plan, empty_plan, place, plan_of, with_piece }
import ./score { Score }

pub const odd_name = `<b>Zoë & "Co" #1?`

pub fn good_link() -> Text {
  bay = MyBay { name: odd_name, design: plan_of(:learner), best: Score { missed: 0, ticks: 678 } }
  link_to(bay) else panic("it has a par")
}

// These are whole, with a true checksum, but hold what the editor would refuse.
pub fn links_outside_the_limits() -> List<Text> {
  text = unseal(good_link()) else panic("it's a good link")
  pillar = `{"pillar":[{"x":8,"y":6},20]},`
  expect read_link(seal(text.replace(`"pieces":[`, `"pieces":[` + pillar.repeat(18)))) is not none
  [
    seal(text.replace(`"pieces":[`, `"pieces":[` + pillar.repeat(19))),
    seal(text.replace("160]", "300]")),
    seal(text.replace(`"par":7`, `"par":0`)),
    seal(text.replace(`"pieces":[`, `"pieces":[{"pillar":[{"x":8,"y":24},10]},`)),
    seal(text.replace(`,"par":7`, "")),
    seal(text.replace("Zoë", "Zoë, Zoë and Zoë")),
  ]
}

test "a link holds the name, the layout and the par, and a draft has none" {
  expect read_link(good_link()) == SharedBay { name: odd_name, design: plan_of(:learner), par: 7 }
  expect link_to(MyBay { name: "Draft", design: empty_plan, best: Score { missed: 1, ticks: 9 } })
    is none
}

test "a link that was made today still opens" {
  link = "bay=Pf-ViXsibmFtZSI6IkhpIiwiZGVzaWduIjp7InN0YXJ0Ijp7IngiOjgsInkiOjI0fSwiZG9vciI6MjQsInBp"
    + "ZWNlcyI6W119LCJwYXIiOjd9"
  expect read_link(link) == SharedBay { name: "Hi", design: empty_plan, par: 7 }
}

test "any bay's link reads back, and needs no escapes" (name: Name, plan: Plan, par: Par) {
  pieces = plan.pieces.filter(piece => with_piece(empty_plan, piece).faults().is_empty())
  design = Plan { ..empty_plan, door: plan.door, pieces }
  link = link_to(MyBay { name, design, sent_par: par }) else panic("it has a par")
  expect read_link(link) == SharedBay { name, design, par }
  expect link.bytes.all(c => c is 'a'..='z' | 'A'..='Z' | '0'..='9' | '-' | '_' | '=')
}

test "the largest bay's link fits in a chat message" {
  nozzle = Piece.nozzle(place(50, 22), :water, 359, 90, 280)
  design = Plan { ..empty_plan, pieces: List.filled(24, nozzle) }
  link = link_to(MyBay { name: "🦆".repeat(24), design, sent_par: 999 }) else panic("it has a par")
  expect link.size < 1950
}

test "a link that's cut short anywhere, or has any one letter changed, is refused" {
  link = good_link()
  for at in 0..link.size {
    expect read_link(link.first_bytes(at)) is none
    var changed = link.into_bytes()
    changed[at] = if link[at] == 'A' { 'B' } else { 'A' }
    expect read_link(changed.utf8_lossy()) is none
  }
}

test "a link that's outside the limits is refused" {
  for link in links_outside_the_limits() { expect read_link(link) is none }
}
