expect Panel.all.size == panel_count

test "when the van points up the screen, each panel faces the way that its name says" {
  van = Pose { position: xy(10, 10), forward: xy(0, -1) }
  panel = each(Panel.all)
  onlooker = match panel.side {
    :front => xy(10, -90)
    :back => xy(10, 110)
    :left => xy(-90, 10)
    :right => xy(110, 10)
  }

  edge = panel.edge(van)
  expect edge.faces(onlooker) and not edge.faces(van.position)
  expect panel.title.starts_with("Left") == (edge.middle().x < 10.0)
  expect panel.title.starts_with("Right") == (edge.middle().x > 10.0)
}

test "each panel's title and picture go with its name, and each side is the other's mirror" {
  panel = each(Panel.all)
  expect panel.title.lower_ascii().replace(" ", "_") == panel.name
  expect panel.name.ends_with(panel.part.name)

  van = Pose { position: xy(0, 0), forward: xy(1, 0) }
  middle = panel.edge(van).middle()
  twin = Panel.all.first_where(other => other.edge(van).middle() == xy(middle.x, -middle.y))
  expect twin?.part == panel.part
}
