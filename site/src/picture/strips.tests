import test_tabs { BrowserTab, becomes_true, css, open_tab, wait }
import ../helpers { coat_letters, dig_in, play, points, run_up_wrongly }
import ../rules/course { Course }
import ../rules/designs { Design }
import ../rules/shift { Spot, Way }

with test_tabs

// A point is inside an outline if it's on the same side of every edge.
fn is_inside(corners: [Vector], point: Vector) -> Bool {
  var on_left = 0
  for at, corner in corners {
    (edge, to_point) = (corners[(at + 1) % corners.size] - corner, point - corner)
    if edge.x * to_point.y > edge.y * to_point.x { on_left += 1 }
  }

  on_left == 0 or on_left == corners.size
}

// Reads a mark as a player would: by which diamonds it goes round, and where its arrows point.
fn expect_marked(tab: BrowserTab, mark: Str, pattern: Pattern, shift: Shift) {
  corners = points(tab, "{mark} .edge", "d")
  for index, spot in pattern.spots {
    middle = points(tab, ".diamonds > :nth-child({index + 1})", "transform")[0]
    expect is_inside(corners, middle) == shift.strip.has(spot)
  }

  arrows = points(tab, "{mark} .arrows", "d")
  expect arrows.size == 3 * pattern.spots.count(spot => shift.strip.has(spot))
  for arrow in arrows.chunks(3) {
    ahead = arrow[1] - (arrow[0] + arrow[2]) * 0.5
    expect ahead.x * F64(shift.way().across) > 0.0 and ahead.y * F64(shift.way().down) > 0.0
  }
}

test "on every coat, the chalk goes round the first strip on the way home, and points its way" {
  set_time_limit(120s)
  tab = open_tab("/")
  for design in Design.all {
    tab.click(css("#coat-{design.name}"))
    if tab.count(css(".chalk")) == 0 { tab.click("Chalk hint") }
    coat = Course.wardrobe(design).slipped_coat()
    expect_marked(tab, ".chalk", coat.worn, coat.way_home[0])
  }
}

test "the chalk moves on with each shove, and is gone while a strip slides and at the finish" {
  set_time_limit(120s)
  coat = Course.wardrobe(:arlecchino).slipped_coat()
  tab = open_tab("/")
  tab.set_frame_rate(10)
  tab.click(css("#coat-arlecchino"))
  tab.click("Show me")
  for shift in coat.way_home {
    expect_marked(tab, ".chalk", coat.worn, shift)
    expect becomes_true(5s, () => tab.count(css(".sliding")) == 1)
    expect tab.count(css(".chalk")) == 0
    expect becomes_true(1s, () => tab.count(css(".sliding")) == 0)
  }

  expect tab.count(css(".patch")) == 0 and tab.count(css(".chalk")) == 0
}

test "the strip that lights up is the one that a brake then moves, and not the chalked one" {
  coat = Course.wardrobe(:understudy).slipped_coat()
  shift = Shift.through(Spot { column: 3, row: 0 }, :down_left)
  tab = open_tab("/")
  run_up_wrongly(tab)
  expect_marked(tab, ".aim", coat.worn, shift)
  expect_marked(tab, ".chalk", coat.worn, coat.way_home[0])
  dig_in(tab)
  expect coat_letters(tab)
    == coat.worn.shifted(shift).colors.map(color => "{Char(color.letter)}").join("")
  expect_marked(tab, ".chalk", coat.worn, shift.reversed())
}

test "whichever way a strip slides, each of its diamonds is drawn on its way to where it settles" {
  set_time_limit(120s)
  (tape, way) = each(
    ("c70Q1q16", Way.down_right),
    ("g70Q1q16", Way.down_left),
    ("e120q100k60Q1q16", Way.up_left),
    ("e120q100o60Q1q16", Way.up_right),
  )

  tab = open_tab("/")
  play(tab, tape)
  tab.press("p")
  stride = Vector { x: 75.0 * F64(way.across), y: 100.0 * F64(way.down) }
  expect (points(tab, ".sliding", "transform")[0] - stride).length() < 10.0

  // The colors are noted by the place that each diamond is about to reach.
  var arriving = List<(Vector, Text?)>()
  for place in 1..=tab.count(css(".sliding > .diamond")) {
    diamond = ".sliding > :nth-child({place})"
    arriving.push(
      (points(tab, diamond, "transform")[0] + stride, tab.attribute(css(diamond), "data-color"))
    )
  }

  tab.press("p")
  wait(100ms)
  var settled = 0
  for place in 1..=17 {
    diamond = ".diamonds > :nth-child({place})"
    middle = points(tab, diamond, "transform")[0]
    (_, color) = arriving.first_where(((reached, _)) => reached == middle) else continue
    expect tab.attribute(css(diamond), "data-color") == color
    settled += 1
  }

  expect settled == arriving.size - 4 and tab.count(css(".sliding")) == 0
}
