fn semi_majors(reaches: [Reach?]) -> List<Meters?> {
  nest(Shape { offset: 500, width: 500 }, reaches).map(ellipse => ellipse?.semi_major_m)
}

test "an ellipse is its shape at its reach" {
  expect nest(Shape { offset: 750, width: 401 }, [2_001])
    == [some(Ellipse { center_downwind_m: 1_500.75, semi_major_m: 2_001, semi_minor_m: 802.401 })]
}

test "only an ellipse that wouldn't be larger than the last is widened" {
  expect semi_majors([]).is_empty()
  expect semi_majors([none, 0, 0, 10, 10, none, 9, 500]) == [none, 1, 2, 10, 11, none, 12, 500]
}
