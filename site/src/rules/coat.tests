import ./shift { Spot, Way }

const motley = Pattern.drawn(" g p s\nC M F C\n s g p\nM F C M\n p s g")

fn shift_at(column: u8, row: u8, way: Way) -> Shift { Shift.through(Spot { column, row }, way) }

fn after(shifts: [Shift]) -> Coat {
  var coat = Coat(motley)
  for shift in shifts { coat.shove(shift) }
  coat
}

test "a shove puts its strip astray, and the reverse mends it" {
  slip = shift_at(1, 0, :down_right)

  // The strip goes from g M g C g to g g M g C, so its first diamond still looks right.
  expect after([slip]).astray_count() == 4
  expect after([slip]).way_home == [slip.reversed()]
  expect after([slip, slip.reversed()]).is_mended()
}

test "crossing strips have to be put back last one first" {
  (first, second) = (shift_at(3, 2, :down_right), shift_at(3, 2, :up_right))
  expect after([first, second, second.reversed(), first.reversed()]).is_mended()
  expect not after([first, second, first.reversed(), second.reversed()]).is_mended()
}

test "the way home allows for strips side by side being mended in either order" {
  (first, second) = (shift_at(1, 0, :down_right), shift_at(3, 0, :down_right))
  expect after([first, second, first.reversed()]).way_home == [second.reversed()]
}

test "the way home is empty once a strip has gone all the way round" {
  expect after(List.filled(5, shift_at(1, 0, :down_right))).way_home == []
}

test "following the way home mends any muddle" (muddle: List<(u8, Way)>) {
  var coat = after(muddle.map(((at, way)) => Shift.through(motley.spots[at % 17], way)))
  for _ in muddle {
    if coat.way_home.first() is some(next) { coat.shove(next) }
  }

  expect coat.is_mended() and coat.astray_count() == 0
}

test "the way home is empty once a coat is mended, even after a long muddle" {
  // Both strips have five diamonds, so this is undone by going on round each of them.
  (first, second) = (shift_at(1, 0, :down_right), shift_at(5, 0, :down_left))
  var muddle = List<Shift>()
  for _ in 0..each(1, 15) { muddle.extend([first, second]) }
  var coat = after(muddle)
  for shift in muddle.reversed() {
    for _ in 0..4 { coat.shove(shift) }
  }

  expect coat.is_mended() and coat.way_home == []
}
