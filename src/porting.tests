import ./helpers { layout_of, press, target_of }

test "a layout is refused if a plain or shifted letter or digit is on a missing key" {
  cells = each("z", "-- Z", "7", "ё", "-- ٣")
  expect reduce(layout_of("key a a\nkey z {cells}"), target_of("a", 1)) fails :would_move(_, _)
}

test "anything else may be on a missing key" {
  layout = layout_of("layers plain shift altgr\nkey a a\nkey z < dead:x é")
  expect reduce(layout, target_of("a", 1)).typed(press("a")) == 'a'
}

test "a layout is refused if even its source can't type a required character" {
  layout = layout_of("key a a\nchain dead:unbound a -> á\nrequire a á b")
  expect reduce(layout, target_of("a", 2)) fails :not_in_source(['á', 'b'])
}

test "a layout is refused sooner than displace a character that fits" {
  layout = layout_of("layers plain shift altgr fn\nkey a a A ª ä\nrequire a ä")
  expect reduce(layout, target_of("a", 2)) fails :no_room(['ä'])
}
