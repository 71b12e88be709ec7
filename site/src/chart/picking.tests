test "the distance is to the nearest point of a path, between its corners or at an end" {
  expect distance_to([(-10.0, 3.0), (10.0, 3.0)]) == 3.0
  expect distance_to([(3.0, 4.0), (30.0, 40.0)]) == 5.0
  expect distance_to([(-30.0, -40.0), (-3.0, -4.0)]) == 5.0
  expect distance_to([(-9.0, -9.0), (2.0, -9.0), (2.0, -9.0), (2.0, 7.0)]) == 2.0
}

fn line(id: Str, stroke: Stroke, distance: Int) -> Near { Near { id, stroke, distance } }

test "a click takes the nearest line, and of two that coincide, a train that runs" {
  expect nearest([line("A", :running, 300), line("B", :idle, 100)]) == "B"
  expect nearest([line("A", :idle, 100), line("B", :former, 101)]) == "B"
  expect nearest([line("A", :former, 100), line("B", :running, 101)]) == "B"
}

test "a highlighted train is dragged from under another, but not by its old line" {
  highlighted = Set.of([Text("A")])
  expect to_drag([line("B", :running, 0), line("A", :running, 600)], highlighted) == "A"
  expect to_drag([line("A", :former, 0), line("B", :running, 0)], highlighted) == "B"
}
