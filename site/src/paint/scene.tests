import test_tabs { TestColor, css, open_blank_tab, wait }
import ../driver { color_on_floor, hold_keys, start_driving, start_driving_in, tint_at }
import ../rules/bays { Bay }
import ../rules/van { Controls }
import ../rules/vector { toward }

with test_tabs

test "each bay shows its machines and walls where they are, and each nozzle's own spray" {
  set_time_limit(2m)
  bay = each(Bay.all)
  tab = start_driving_in(bay)
  wait(200ms)
  layout = bay.layout()
  for nozzle in layout.nozzles {
    (left, right) = (nozzle.aim - nozzle.spread / 2.0, nozzle.aim + nozzle.spread / 2.0)
    seen = [left - 12.0, left + 8.0, right - 8.0, right + 12.0].map(degrees => {
      tint_at(tab, nozzle.position + toward(degrees.to_radians()) * 2.2)
    })

    expect seen == ["dry", nozzle.liquid.name, nozzle.liquid.name, "dry"]
    expect tint_at(tab, nozzle.post().spine.from + xy(0.42, 0)) == nozzle.liquid.name
  }

  for brush in layout.brushes {
    bristles = color_on_floor(tab, brush.center.x - brush.radius * 0.8, brush.center.y)
    expect bristles.r > 190 and bristles.b < 100
    expect tint_at(tab, brush.center - xy(brush.radius * 1.1, 0)) == "dry"
  }

  for wall in layout.walls() {
    middle = wall.spine.middle()
    expect color_on_floor(tab, middle.x, middle.y) == TestColor { r: 211, g: 230, b: 242, a: 255 }
  }

  doorway = color_on_floor(tab, layout.exit.x + 0.8, layout.exit.y + 2.0)
  expect doorway.g > doorway.r + 50 and doorway.g > doorway.b + 50
}

test "a pillar and a wall cast a dry shadow in the spray" {
  tab = start_driving_in(:backward)
  wait(200ms)
  expect tint_at(tab, xy(48.7, 7)) == "soap" and tint_at(tab, xy(43, 9.5)) != "dry"

  // No drop flies on into the shadow either.
  for _ in 0..4 {
    wait(100ms)
    expect List
      .filled_by(15, step => 40.5 + F64(step) * 0.2)
      .all(x => tint_at(tab, xy(x, 7)) == "dry")
  }

  tab.click("Pause")
  tab.click("All bays")
  tab.click(css("strong", text: "Burst Main"))
  wait(200ms)
  expect tint_at(tab, xy(47, 13.5)) != "dry" and tint_at(tab, xy(47, 16.5)) == "dry"
}

test "the van casts one too, which moves with it" {
  tab = start_driving_in(:lopsided)
  wait(200ms)
  expect tint_at(tab, xy(13, 9.7)) != "dry"
  hold_keys(tab, ["up"], 2s)
  expect tint_at(tab, xy(13, 3)) == "soap" and tint_at(tab, xy(13, 9.7)) == "dry"
}

test "lather is drawn on the tiles that are slippery, and on no others" {
  var run = Run(:learner)
  for _ in 0..400 { run.tick(Controls { pedal: 1 }) }
  across_the_trail = List.filled_by(10, row => xy(21.5, 7.5 + F64(row)))
  slippery = across_the_trail.filter(tile => run.floor.grip_at(tile) < 1.0)
  expect slippery.has(xy(21.5, 10.5)) and slippery.has(xy(21.5, 13.5))

  tab = start_driving()
  wait(200ms)
  expect across_the_trail.all(tile => tint_at(tab, tile) == "dry")
  hold_keys(tab, ["up"], 4s)
  expect across_the_trail.filter(tile => tint_at(tab, tile) != "dry") == slippery
}

test "on a phone's sharp screen, the picture follows the van" {
  tab = open_blank_tab()
  tab.resize(390, 800, pixel_ratio: 3.0)
  tab.visit("/")
  tab.set_frame_rate(10)
  wait(300ms)
  tab.click("Drive")
  hold_keys(tab, ["up"], 3s)

  // The van is in the middle, at 14 pixels to a meter, and this is its soaped left cab door.
  box = tab.bounding_box(css("canvas"))
  expect tab.color_at(css("canvas"), box.width / 2.0 + 9.5, box.height / 2.0 - 12.0)
    == TestColor { r: 0xff, g: 0x8f, b: 0xd0, a: 255 }
}
