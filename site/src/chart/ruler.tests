import ../rules/sketch { add_scene, scene }

// The strips are 100 wide, so with the song cut the whole chart is 1000.
fn ruler() -> Ruler {
  var play = sketch.company("Ruled", [("Ann", [("King", 0)])])
  add_scene(edit play, "First", "5:00", ["King"])
  add_scene(edit play, "Song", "20:00", ["King"], is_optional: true)
  add_scene(edit play, "Second", "5:00", ["King"])
  add_scene(edit play, "Interval", "50:00", [])
  add_scene(edit play, "Third", "3:20", ["King"])
  Ruler(play, Set.of([scene(play, "Song")]))
}

test "scenes on either side of a cut touch in time, but not on the chart" {
  expect ruler().span(0, 300) == Span { left: 0.0, width: 30.0 }
  expect ruler().span(300, 450) == Span { left: 40.0, width: 15.0 }
  expect ruler().span(290, 310) == Span { left: 29.0, width: 12.0 }
}

test "the interval is squeezed, along with a change that's made in it" {
  expect ruler().span_of(ruler().columns[3]) == Span { left: 70.0, width: 10.0 }
  expect ruler().span(3300, 3600) == Span { left: 79.0, width: 1.0 }
  expect ruler().span(3600, 3800) == Span { left: 80.0, width: 20.0 }
}
