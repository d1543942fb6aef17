test "a slack rope doesn't pull" {
  rope = Rope(8 * foot)
  expect rope.pull == 0 and rope.tail == 36 * inch
}

test "a taut rope pulls by how far it's stretched" {
  rope = Rope(8 * foot + 3 * centimeter)
  expect rope.pull == grip / 2 and not rope.is_sliding()
}

test "past its give it slides, and slack doesn't bring it back" {
  rope = Rope(8 * foot + give + 5 * inch)
  expect rope.pull == grip and rope.slip == 5 * inch and rope.tail == 31 * inch
  expect rope.drawn_to(4 * foot).tail == 31 * inch
}

test "the last sliver counts as held, and a dropped rope stays dropped" {
  expect Rope(11 * foot + give - 1).is_held()
  dropped = Rope(11 * foot + give)
  expect not dropped.is_held() and dropped.pull == 0
  expect not dropped.drawn_to(foot).is_held()
}
