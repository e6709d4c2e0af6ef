import test_tabs { BrowserTab, css, open_tab, wait }
import ./helpers {
  button_place, coat_letters, dig_in, figures, hold, is_in_view, mended, open_on_touch_screen, play,
  points, run_up, slipped,
}

with test_tabs

const stage = css("#stage")

test "skating along the slipped strip and braking mends the first coat" {
  tab = open_tab("/")
  expect coat_letters(tab) == slipped and tab.count(css(".patch")) == 4
  run_up(tab)
  expect tab.attribute(css(".aim"), "data-way") == "down_right"
  dig_in(tab)
  expect coat_letters(tab) == mended and tab.count(css(".patch")) == 0
}

test "gliding over the cloth moves nothing" {
  tab = open_tab("/")
  start = button_place(tab)
  run_up(tab)
  wait(5s)
  expect button_place(tab) != start and coat_letters(tab) == slipped
}

test "a skid the other way moves the strip that crosses it" {
  tab = open_tab("/")
  hold(tab, ["s", "a"], 700ms)
  expect tab.attribute(css(".aim"), "data-way") == "down_left"
  dig_in(tab)

  // From the top, that strip was C C g C, and is now C C C g.
  expect coat_letters(tab) == "gCg" + "CCgC" + "CgC" + "gCCg" + "ggg"
}

test "turning back at speed shoves the strip, with no brake" {
  tab = open_tab("/")
  run_up(tab)
  hold(tab, ["up", "left"], 500ms)
  expect coat_letters(tab) == mended
}

test "a strip is drawn sliding, with the far diamond coming in at the near end" {
  tab = open_tab("/")
  run_up(tab)
  tab.press("space")
  wait(150ms)
  expect coat_letters(tab) == slipped and tab.count(css(".sliding")) == 1

  // Halfway through its time it has slid about 0.7 of a diamond, which is 75 across and 100 down.
  moved =
    (tab.attribute(css(".sliding"), "transform") else "").replace("translate(", "").replace(")", "")
  (across, down) = moved.cut(' ')
  expect (across.to_float() else 0.0).is_near(52.0, 8.0)
  expect ((down else "").to_float() else 0.0).is_near(70.0, 10.0)

  // The second diamond drawn is the spare just above the strip, whose last diamond is gold.
  expect tab.attribute(css(".sliding > :nth-child(2)"), "data-color") == "gold"
  expect tab.attribute(css(".sliding > :nth-child(2)"), "transform") == "translate(225.0 0.0)"
}

test "leaving the window lets go of the keys and holds the button still" {
  tab = open_tab("/")
  tab.key_down("down")
  wait(300ms)
  tab.hide()
  tab.show()
  place = button_place(tab)
  tab.hover(stage)
  wait(2s)
  expect button_place(tab) == place
}

test "a drag steers, and a click digs in" {
  tab = open_tab("/")
  tab.point_at(stage, 100.0, 100.0)
  tab.pointer_down()
  tab.point_at(stage, 130.0, 140.0)
  wait(700ms)
  tab.pointer_up()
  wait(50ms)
  expect tab.count(css(".sliding")) == 0
  tab.click(stage)
  wait(500ms)
  expect coat_letters(tab) == mended
}

test "a second finger digs in while the first steers" {
  tab = open_on_touch_screen("/", 1280, 800)
  tab.finger_down(stage, 100.0, 100.0)
  tab.finger_move(stage, 130.0, 140.0)
  wait(700ms)
  tab.finger_down(stage, 200.0, 300.0, finger: 2)
  tab.finger_up(finger: 2)
  wait(500ms)
  expect coat_letters(tab) == mended
}

test "a touch that's interrupted stops steering, and isn't taken for a tap" {
  tab = open_on_touch_screen("/", 1280, 800)
  tab.finger_down(stage, 100.0, 100.0)
  tab.finger_move(stage, 130.0, 140.0)
  wait(700ms)
  expect tab.count(css(".stick-base")) == 1
  tab.cancel_touch()
  wait(1s)
  expect tab.count(css(".stick-base")) == 0 and coat_letters(tab) == slipped
}

test "a click before the start isn't saved up as a brake" {
  tab = open_tab("/")
  tab.click(stage)
  expect tab.count(css(".sliding")) == 0
  run_up(tab)
  expect coat_letters(tab) == slipped and tab.count(css(".aim")) == 1
}

test "nor is a click during a pause" {
  tab = open_tab("/")
  run_up(tab)
  tab.press("p")
  tab.click(stage)
  tab.press("p")
  wait(1s)
  expect coat_letters(tab) == slipped and tab.is_visible("Pause")
}

test "the first shove forgives two keys that don't go down together" {
  tab = open_tab("/")
  (first, second) = each(("right", "down"), ("down", "right"))
  tab.key_down(first)
  wait(150ms)
  hold(tab, [second], 600ms)
  dig_in(tab)
  expect coat_letters(tab) == mended
}

test "W, A, S and D steer as the arrows do" {
  (keys, x, y) = each(
    (["w", "up"], 0, -1),
    (["a", "left"], -1, 0),
    (["s", "down"], 0, 1),
    (["d", "right"], 1, 0),
  )
  tab = open_tab("/")
  for key in keys {
    start = points(tab, "#player", "transform")[0]
    hold(tab, [key], 300ms)
    moved = points(tab, "#player", "transform")[0] - start
    expect (moved.with_length(1.0) - Vector { x: F64(x), y: F64(y) }).length() < 0.01
    tab.press("r")
  }
}

test "a brake that's held stays on for every tick, until it's let go" {
  tab = open_tab("/")
  play(tab, "c70Q20q11")
  tab.click("Copy a challenge")
  expect (tab.copied() else "").ends_with("#ghost=understudy-c70Q20q11")
}

test "the pedal comes up again" {
  tab = open_tab("/")
  tab.press("up")
  tab.click("Dig in")
  run_up(tab)
  expect tab.count(css(".aim")) == 1
}

test "a short flick back after a long drag is a sharp turn" {
  tab = open_tab("/")
  tab.point_at(stage, 100.0, 100.0)
  tab.pointer_down()
  tab.point_at(stage, 250.0, 300.0)
  wait(700ms)
  tab.point_at(stage, 205.0, 240.0)
  wait(500ms)
  expect coat_letters(tab) == mended
}

test "the browser's own shortcuts don't start the run" {
  tab = open_tab("/")
  tab.press("ctrl+s")
  expect tab.is_disabled("Pause")
  tab.press("s")
  expect not tab.is_disabled("Pause")
}

fn middle(tab: BrowserTab, selector: Str) -> Vector {
  box = tab.bounding_box(css(selector))
  Vector { x: box.x + box.width / 2.0, y: box.y + box.height / 2.0 }
}

// Touches the middle of a diamond at the hem, and gives its place in the window. A test that
// touched the whole stage would scroll that into view first.
fn touch_hem(tab: BrowserTab) -> Vector {
  hem = ".diamonds > :last-child"
  box = tab.bounding_box(css(hem))
  tab.finger_down(css(hem), box.width / 2.0, box.height / 2.0)
  middle(tab, hem)
}

// Slides the finger to a point of the window, wherever the stage has scrolled to.
fn slide_to(tab: BrowserTab, point: Vector) {
  box = tab.bounding_box(stage)
  tab.finger_move(stage, point.x - box.x, point.y - box.y)
}

test "a drag steers true on a phone that was scrolled down to the tools" {
  tab = open_tab("/")
  tab.resize(390, 760)
  tab.scroll_by(stage, 0.0, 350.0)
  wait(500ms)
  base = touch_hem(tab)
  expect tab.bounding_box(stage).y < -200.0
  slide_to(tab, base + Vector { x: 40.0 })
  wait(50ms)
  slide_to(tab, base + Vector { x: 42.0 })
  wait(500ms)

  // The first move brought the coat back into view, and the button went level to the right.
  place = points(tab, "#player", "transform")[0]
  expect is_in_view(tab.bounding_box(stage), 390, 760)
  expect place.x > 350.0 and place.y == 40.0
}

test "only the finger moves the stick, on any screen and however the page scrolls under it" {
  set_time_limit(120s)
  (width, height) = each((390, 760), (844, 390), (820, 1180))
  (scrolls_midway, x) = each((false, 1.0), (true, -1.0))
  tab = open_tab("/")
  tab.resize(width, height)
  if not scrolls_midway { tab.scroll_by(stage, 0.0, 120.0) }
  wait(500ms)

  (base, level) = (touch_hem(tab), Vector { x })
  top = tab.bounding_box(stage).y
  slide_to(tab, base + level * 20.0)
  wait(50ms)
  if scrolls_midway { tab.scroll_by(css(".prompter"), 0.0, 120.0) }
  wait(200ms)
  slide_to(tab, base + level * 30.0)
  wait(300ms)

  moved = points(tab, "#player", "transform")[0] - Vector { x: 300.0, y: 40.0 }
  expect tab.bounding_box(stage).y != top and moved.with_length(1.0) == level
  expect (middle(tab, ".stick-base") - base).length() < 1.0
  expect (middle(tab, ".stick-tip") - base - level * 30.0).length() < 1.0
}

test "Space stays down while the mouse crosses the pedal" {
  tab = open_tab("/")
  play(tab, "c60")
  tab.key_down("space")
  wait(50ms)
  tab.hover("Dig in")
  tab.hover(stage)
  wait(2s)
  tab.click("Copy a challenge")
  expect (tab.copied() else "").ends_with("#ghost=understudy-c60q10Q31")
}

type Presser = space | mouse | finger(number: Int)

fn push_brake(tab: BrowserTab, presser: Presser) {
  match presser {
    :space => tab.key_down("space")
    :mouse => {
      tab.hover("Dig in")
      tab.pointer_down()
    }
    :finger(number) => tab.finger_down("Dig in", 30.0 * F64(number), 20.0, finger: number)
  }
}

fn let_go(tab: BrowserTab, presser: Presser) {
  match presser {
    :space => tab.key_up("space")
    :mouse => tab.pointer_up()
    :finger(number) => tab.finger_up(finger: number)
  }
}

// A button at rest can't be steered away while the brake is on.
fn is_held_still(tab: BrowserTab) -> Bool {
  wait(50ms)
  place = button_place(tab)
  hold(tab, ["left"], 100ms)
  button_place(tab) == place
}

test "the brake stays on until the last key, mouse or finger that's holding it lets go" {
  set_time_limit(120s)
  pressers: List<Presser> = [:space, :mouse, :finger(1), :finger(2)]
  tab = open_tab("/")
  for first in pressers {
    for last in pressers.filter(presser => presser != first) {
      tab.press("r")
      tab.press("up")
      push_brake(tab, last)
      push_brake(tab, first)
      let_go(tab, first)
      expect is_held_still(tab)
      let_go(tab, last)
      expect not is_held_still(tab)
    }
  }
}

test "a drag goes on when another pointer lifts or is interrupted" {
  tab = open_tab("/")
  tab.point_at(stage, 100.0, 100.0)
  tab.pointer_down()
  tab.point_at(stage, 60.0, 100.0)
  tab.finger_down(stage, 200.0, 300.0)
  if each(true, false) { tab.finger_up() } else { tab.cancel_touch() }
  wait(500ms)
  expect tab.count(css(".stick-base")) == 1 and points(tab, "#player", "transform")[0].x < 260.0
}

test "keys that are held through a bounce off the piping shove nothing" {
  set_time_limit(120s)
  (coat, keys, astray) =
    each(("finale", "c44g164i27q40", "28"), ("pierrot", "g50e37g115i60q40", "8"))

  tab = open_tab("/")
  tab.click(css("#coat-{coat}"))
  play(tab, keys)
  expect figures(tab)[0] == astray and figures(tab)[1] == "0"
}

test "nor does a drag that's held through a bounce" {
  set_time_limit(120s)
  tab = open_tab("/")
  tab.click(css("#coat-finale"))
  tab.set_frame_rate(100)
  for (x, y, time) in [(25.0, 30.0, 440ms), (-25.0, 30.0, 1640ms), (-30.0, 0.0, 270ms)] {
    tab.point_at(stage, 100.0, 100.0)
    tab.pointer_down()
    tab.point_at(stage, 100.0 + x, 100.0 + y)
    wait(time)
    tab.pointer_up()
  }

  expect points(tab, "#player", "transform")[0].x < 5.0
  wait(500ms)
  expect figures(tab) == ["28", "0", "6"]
}
