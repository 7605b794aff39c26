import ./plan { Plan, empty_plan, place, plan_of, with_piece }

const spotless = Score { missed: 0, ticks: 678 }

fn Shelf.bay(self, id: Str) -> MyBay { @bays.get(id) else panic("there's no bay {id}") }

fn shelf_of(count: Int) -> Shelf {
  var shelf = Shelf()
  for index in 0..count {
    shelf.save("{index}", "Bay {index}", plan_of(:learner), false, Trials()) catch e {
      panic("{e}")
    }
  }

  shelf
}

fn par_after(runs: [(Int, Int)]) -> Par? {
  var shelf = shelf_of(1)
  for (missed, ticks) in runs {
    expect shelf.enter("0", plan_of(:learner), Score { missed, ticks })
  }

  shelf.bay("0").par()
}

test par_after {
  []                             => none
  [(1, 634)]                     => none
  [(3, 634), (0, 678)]           => 7
  [(0, 700)]                     => 7
  [(0, 701)]                     => 8
  [(0, 901), (0, 678), (0, 850)] => 7
  [(0, 901), (1, 300)]           => 10
}

test "a new name keeps the record, and a new layout clears it only after a warning" {
  var shelf = shelf_of(2)
  for id in ["0", "1"] { expect shelf.enter(id, plan_of(:learner), spotless) }
  shelf.save("0", "learner", plan_of(:learner), false, Trials())
  expect shelf.bay("0") == MyBay { name: "learner", design: plan_of(:learner), best: spotless }

  changed = with_piece(plan_of(:learner), :pillar(place(4, 3), 20))
  expect shelf.save("0", "learner", changed, false, Trials()) fails :would_clear_record
  shelf.save("0", "learner", changed, true, Trials())
  expect not shelf.enter("0", plan_of(:learner), spotless)
  expect shelf.bay("0") == MyBay { name: "learner", design: changed }
  expect shelf.bay("1").best == spotless
}

// Saves Learner Lane's layout over a bay that has this record, after a trial of 3 missed in 6.34 s.
fn record_after_trial(missed: Int, ticks: Int) -> (Int, Int)? {
  var shelf = shelf_of(1), trials = Trials()
  expect shelf.enter("0", plan_of(:learner), Score { missed, ticks })
  trials.enter(plan_of(:learner), Score { missed: 3, ticks: 634 })
  trials.enter(empty_plan, spotless)
  shelf.save("0", "Mine", plan_of(:learner), false, trials)
  shelf.bay("0").best.map(best => (best.missed, best.ticks))
}

test record_after_trial {
  0, 678 => (0, 678)
  3, 633 => (3, 633)
  3, 635 => (3, 634)
  4, 100 => (3, 634)
}

test "a 13th bay is refused until one is deleted, and the rest keep their order" {
  var shelf = shelf_of(12)
  expect shelf.save("new", "New", empty_plan, true, Trials()) fails :full
  shelf.save("11", "Last", empty_plan, false, Trials())
  shelf.delete("1")
  expect not shelf.enter("1", plan_of(:learner), spotless)
  shelf.save("new", "New", empty_plan, false, Trials())
  expect shelf.bays.keys().join(" ") == "0 2 3 4 5 6 7 8 9 10 11 new"
}

test "a bay from a link keeps its sender's par until its layout changes" {
  var shelf = shelf_of(1)
  expect shelf.receive("new", SharedBay { name: "Dare", design: empty_plan, par: 7 }) == "new"
  for ticks in [701, 500] {
    expect shelf.enter("new", empty_plan, Score { missed: 0, ticks })
    expect shelf.bay("new").par() == 7
  }

  shelf.save("new", "Renamed", empty_plan, false, Trials())
  expect shelf.bay("new").par() == 7
  shelf.save("new", "Renamed", plan_of(:burst), true, Trials())
  expect shelf.bay("new") == MyBay { name: "Renamed", design: plan_of(:burst) }
}

test "a link to a layout that's here, even in a draft or in another order, changes nothing" {
  var shelf = shelf_of(each(2, 12))
  before = copy shelf
  design = Plan { ..plan_of(:learner), pieces: plan_of(:learner).pieces.reversed() }
  expect shelf.receive("new", SharedBay { name: "Dare", design, par: 7 }) == "0" and shelf == before
}

test "a name has 1 to 24 characters, however many bytes they take" {
  expect Name.of("") is none and Name.of("x".repeat(25)) is none
  expect Name.of("x") is not none and Name.of("🦆".repeat(24)) is not none
}

// This is how Learner Lane's soap, a brush, a pillar and a wall are saved today.
const saved_line = `{"id":"a","name":"Mine","design":{"start":{"x":8,"y":24},"door":24,"pieces":[`
  + `{"nozzle":[{"x":26,"y":12},"soap",90,56,160]},{"brush":[{"x":54,"y":18},"clockwise",40]},`
  + `{"pillar":[{"x":8,"y":6},20]},{"wall":[{"x":16,"y":16},{"x":36,"y":16}]}]},`
  + `"sent_par":9,"best":{"missed":0,"ticks":678}}`

fn read(text: Str) -> Shelf { read_shelf(text) else panic("any text is a shelf") }

test "a saved bay reads as it was, and is written the same" {
  design = Plan {
    ..empty_plan,
    pieces: [
      :nozzle(place(13, 6), :soap, 90, 56, 160),
      :brush(place(27, 9), :clockwise, 40),
      :pillar(place(4, 3), 20),
      :wall(place(8, 8), place(18, 8)),
    ],
  }

  expect read(saved_line).bay("a") == MyBay { name: "Mine", design, sent_par: 9, best: spotless }
  expect write_shelf(read(saved_line)) == saved_line
}

test "any name is saved and read back" (name: Name) {
  var shelf = shelf_of(2)
  for odd in [name, "two\nlines\r\u{2028}"] {
    shelf.save("0", odd, empty_plan, false, Trials())
    expect read(write_shelf(shelf)) == shelf
  }
}

fn between_two_others(line: Str) -> Shelf {
  read([saved_line.replace(`"a"`, `"first"`), line, saved_line.replace(`"a"`, `"last"`)].join("\n"))
}

test "a bay that's unreadable or outside the limits is left out, and the others stay" {
  (good, bad) = each(
    (`"Mine"`, `""`),
    (`"Mine"`, `"Twenty-five characters..."`),
    (`"a"`, `"first"`),
    (`"door":24`, `"door":41`),
    (`{"x":8,"y":24}`, `{"x":5,"y":24}`),
    (`{"x":8,"y":6}`, `{"x":8,"y":24}`),
    (`{"x":8,"y":6}`, `{"x":8.5,"y":6}`),
    (`{"x":36,"y":16}`, `{"x":17,"y":16}`),
    (`"soap"`, `"wax"`),
    (`160`, `300`),
    (`"sent_par":9`, `"sent_par":0`),
    (`[{"nozzle`, `[{nozzle`),
  )
  expect between_two_others(saved_line).bays.size == 3
  expect between_two_others(saved_line.replace(good, bad)) == between_two_others("")
  expect between_two_others("").bays.keys() == ["first", "last"]
}

test "a bay that's cut short anywhere is left out, and the others stay" {
  for size in 0..saved_line.size {
    expect between_two_others(saved_line.first_bytes(size)).bays.keys() == ["first", "last"]
  }
}

test "a bay whose record is impossible stays, with none" {
  damaged = saved_line.replace(`"missed":0`, `"missed":` + each("-1", "16", "1e30", "[]"))
  expect read(damaged).bay("a") == MyBay { ..read(saved_line).bay("a"), best: none }
}

test "only the first 12 of too many saved bays are read" {
  lines = List.filled_by(14, index => saved_line.replace(`"a"`, "\"{index}\""))
  expect read(lines.join("\n")).bays.keys() == shelf_of(12).bays.keys()
}
