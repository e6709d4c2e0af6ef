import ./shift { Way }

const sample = Pattern.drawn(" g p\nC M F\n s g\nM C p")

fn after(column: u8, row: u8, way: Way) -> Pattern {
  sample.shifted(Shift.through(Spot { column, row }, way))
}

test "a strip slides by one diamond, and the last wraps round" {
  expect after(2, 1, :down_right) == Pattern.drawn(" p p\nC g F\n s M\nM C g")
  expect after(2, 1, :up_left) == Pattern.drawn(" M p\nC g F\n s p\nM C g")
}

test "the other strip through the same diamond moves for the other two ways" {
  expect after(2, 1, :down_left) == Pattern.drawn(" g M\nC p F\n M g\ns C p")
  expect after(2, 1, :up_right) == Pattern.drawn(" g M\nC s F\n M g\np C p")
}

test "a shift that misses the pattern changes nothing" {
  expect sample.shifted(Shift.through(Spot { column: 41, row: 0 }, :down_right)) == sample
}
