import test_tabs { BrowserTab, becomes_true, css, open_tab }
import ../helpers { coat_letters, dig_in, hold }
import ../rules/course { Course }
import ../rules/shift { Spot }
import ../rules/wardrobe { Design }

with test_tabs

// The points in a path or a transform.
fn points(tab: BrowserTab, selector: Str, attribute: Str) -> List<Vector> {
  text = tab.attribute(css(selector), attribute) else panic("it's drawn")
  spaced = text.replace("(", " ").replace(")", " ")
  numbers = spaced.words().list().filter_map(word => word.to_float())
  List.filled_by(numbers.size / 2, at => Vector { x: numbers[2 * at], y: numbers[2 * at + 1] })
}

// A point is inside an outline if it's on the same side of every edge.
fn is_inside(corners: [Vector], point: Vector) -> Bool {
  var on_left = 0
  for at, corner in corners {
    (edge, to_point) = (corners[(at + 1) % corners.size] - corner, point - corner)
    if edge.x * to_point.y > edge.y * to_point.x { on_left += 1 }
  }

  on_left == 0 or on_left == corners.size
}

// Reads a mark as a player would: by which diamonds it goes round, and where its arrows point.
fn expect_marked(tab: BrowserTab, mark: Str, pattern: Pattern, shift: Shift) {
  corners = points(tab, "{mark} .edge", "d")
  for index, spot in pattern.spots {
    middle = points(tab, ".diamonds > :nth-child({index + 1})", "transform")[0]
    expect is_inside(corners, middle) == shift.strip.has(spot)
  }

  arrows = points(tab, "{mark} .arrows", "d")
  expect arrows.size == 3 * pattern.spots.count(spot => shift.strip.has(spot))
  for arrow in arrows.chunks(3) {
    ahead = arrow[1] - (arrow[0] + arrow[2]) * 0.5
    expect ahead.x * F64(shift.way().across) > 0.0 and ahead.y * F64(shift.way().down) > 0.0
  }
}

test "on every coat, the chalk goes round the first strip on the way home, and points its way" {
  set_time_limit(120s)
  tab = open_tab("/")
  for design in Design.all {
    tab.click(css("#coat-{design.name}"))
    if tab.count(css(".chalk")) == 0 { tab.click("Chalk hint") }
    coat = Course.wardrobe(design).slipped_coat()
    expect_marked(tab, ".chalk", coat.worn, coat.way_home[0])
  }
}

test "the chalk moves on with each shove, and is gone while a strip slides and at the finish" {
  set_time_limit(120s)
  coat = Course.wardrobe(:arlecchino).slipped_coat()
  tab = open_tab("/")
  tab.set_frame_rate(10)
  tab.click(css("#coat-arlecchino"))
  tab.click("Show me")
  for shift in coat.way_home {
    expect_marked(tab, ".chalk", coat.worn, shift)
    expect becomes_true(5s, () => tab.count(css(".sliding")) == 1)
    expect tab.count(css(".chalk")) == 0
    expect becomes_true(1s, () => tab.count(css(".sliding")) == 0)
  }

  expect tab.count(css(".patch")) == 0 and tab.count(css(".chalk")) == 0
}

test "the strip that lights up is the one that a brake then moves, and not the chalked one" {
  coat = Course.wardrobe(:understudy).slipped_coat()
  shift = Shift.through(Spot { column: 3, row: 0 }, :down_left)
  tab = open_tab("/")
  hold(tab, ["down", "left"], 700ms)
  expect_marked(tab, ".aim", coat.worn, shift)
  expect_marked(tab, ".chalk", coat.worn, coat.way_home[0])
  dig_in(tab)
  expect coat_letters(tab)
    == coat.worn.shifted(shift).colors.map(color => "{Char(color.letter)}").join("")
  expect_marked(tab, ".chalk", coat.worn, shift.reversed())
}
