fn place(x: F64, y: F64, scrolled: F64) -> Place {
  Place { on_screen: Point { x, y }, on_page: Point { x, y: y + scrolled } }
}

test "a tap may slip by 15 pixels, and beyond that it's a drag only if it's mostly sideways" {
  (across, down, scrolled, course) = each(
    (9.0, -12.0, 0.0, Course.tap),
    (0.0, 0.0, 15.0, Course.tap),
    (-16.0, 0.0, 0.0, Course.drag),
    (12.0, 11.0, 0.0, Course.drag),
    (11.0, 11.0, 0.0, Course.scroll),
    (0.0, -16.0, 16.0, Course.scroll),
    (0.0, 0.0, 16.0, Course.scroll),
    (20.0, 0.0, 30.0, Course.scroll),
  )

  var moving = Track(place(100.0, 100.0, 0.0))
  moving.move(place(100.0 + across, 100.0 + down, scrolled))
  expect moving.course == course
}
