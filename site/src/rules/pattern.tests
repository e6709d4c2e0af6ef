import ./course { Course }
import ./designs { Design }
import ./shift { Way }

const sample = Pattern.drawn(" g p\nC M F\n s g\nM C p")

fn after(column: u8, row: u8, way: Way) -> Pattern {
  sample.shifted(Shift.through(Spot { column, row }, way))
}

test "a strip slides by one diamond, and the last wraps round" {
  expect after(2, 1, :down_right) == Pattern.drawn(" p p\nC g F\n s M\nM C g")
  expect after(2, 1, :up_left) == Pattern.drawn(" M p\nC g F\n s p\nM C g")
}

test "the other strip through the same diamond moves for the other two ways" {
  expect after(2, 1, :down_left) == Pattern.drawn(" g M\nC p F\n M g\ns C p")
  expect after(2, 1, :up_right) == Pattern.drawn(" g M\nC s F\n M g\np C p")
}

test "a shift that misses the pattern changes nothing" {
  expect sample.shifted(Shift.through(Spot { column: 41, row: 0 }, :down_right)) == sample
}

// A plain model, which knows nothing of strips: it only steps from a diamond to the one beside it.
fn beside(pattern: Pattern, index: Int, way: Way, steps: Int) -> Int? {
  spot = pattern.spots[index]
  column = try u8.of(Int(spot.column) + way.across * steps)
  pattern.spots.find(Spot { column, row: try u8.of(Int(spot.row) + way.down * steps) })
}

test "on every coat, each diamond in line goes to the one beside it, or else round to the far end" {
  before = Course.wardrobe(each(Design.all)).slipped_coat().worn
  way = each(Way.all)
  for start, spot in before.spots {
    var line = List<Int>()
    for steps in -12..=12 {
      if beside(before, start, way, steps) is some(index) { line.push(index) }
    }

    var colors = copy before.colors
    for index in line {
      colors[beside(before, index, way, 1) else line[0]] = before.colors[index]
    }

    expect before.shifted(Shift.through(spot, way)).colors == colors
  }
}
