import ../helpers/shapes { box }

test "a lot with nothing in its way is left alone" {
  expect carve(box(0, 0, 80, 200), [box(80, 0, 160, 200)]) == box(0, 0, 80, 200)
}

test "a lot loses its back or its side, whichever leaves more" {
  expect carve(box(0, 0, 80, 200), [box(50, 180, 300, 300)]) == box(0, 0, 80, 179)
  expect carve(box(0, 0, 80, 200), [box(-90, 60, 10, 300)]) == box(11, 0, 80, 200)
}

test "a lot that would lose its front, or nearly all its ground, is given up" {
  expect carve(box(0, 0, 80, 200), [box(-10, -10, 90, 20)]) is none
  expect carve(box(0, 0, 80, 200), [box(-10, 20, 90, 300)]) is none
}
