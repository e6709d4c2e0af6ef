// Undo, by its key and by its button.
import sim { always }
import test_tabs { BrowserTab, becomes_true, css, open_tab, wait }
import ./helpers {
  address_of, button_place, clock, coat_letters, copied_address, dig_in, figures, ghost_progress,
  hold, mended, open_as_friend, open_on_touch_screen, play, points, run_up, run_up_wrongly,
  shove_wrongly, slipped,
}
import ./rules/sewn { twin }

with test_tabs

fn chalk(tab: BrowserTab) -> (Text?, Text?) {
  (tab.attribute(css(".chalk .edge"), "d"), tab.attribute(css(".chalk"), "data-way"))
}

test "U takes back a wrong shove, and the coat can still be mended in par" {
  set_time_limit(120s)
  tab = open_tab(each(Text("/"), address_of(twin, "Twin")))
  if tab.count(css(".chalk")) == 0 { tab.press("h") }
  first_chalk = chalk(tab)
  expect tab.is_disabled("Undo")
  shove_wrongly(tab)
  expect figures(tab) == ["6", "1", "1"] and chalk(tab) != first_chalk and tab.is_enabled("Undo")
  place = button_place(tab)
  for seconds in [1.7, 2.2] {
    tab.press("u")
    expect coat_letters(tab) == slipped and figures(tab) == ["4", "0", "1"]
    expect chalk(tab) == first_chalk and tab.is_disabled("Undo")
    wait(500ms)
    expect button_place(tab) == place and clock(tab).is_near(seconds, 0.03)
  }

  hold(tab, ["right", "up"], 600ms)
  wait(1s)
  hold(tab, ["right", "down"], 600ms)
  dig_in(tab)
  expect figures(tab) == ["0", "1", "1"] and clock(tab).is_near(4.7, 0.03)
  wait(1s)
  expect tab.is_visible("★ Par of 1 shove")
}

// The keys are down for a second, and Space has just gone down.
fn start_long_skid() -> BrowserTab {
  tab = open_tab("/")
  tab.set_frame_rate(100)
  tab.click(css("#coat-arlecchino"))
  hold(tab, ["left", "down"], 1s)
  tab.key_down("space")
  tab
}

test "each diamond of a long skid takes a press, and a U that's held is one press" {
  set_time_limit(120s)
  tab = start_long_skid()
  start = coat_letters(tab)
  wait(1s)
  tab.key_up("space")
  expect figures(tab) == ["9", "3", "2"]
  tab.key_down("u")
  for _ in 0..10 {
    wait(100ms)
    tab.key_repeat("u")
  }

  tab.key_up("u")
  expect figures(tab) == ["7", "2", "2"]
  tab.press("u")
  expect figures(tab) == ["9", "1", "2"]
  tab.press("u")
  expect figures(tab) == ["7", "0", "2"] and coat_letters(tab) == start
}

test "Undo is off on every tick of a long skid, and on again though the brake is still held" {
  set_time_limit(120s)
  tab = start_long_skid()
  always(() => tab.is_disabled("Undo"), () => wait(900ms))
  tab.press("u")
  wait(100ms)
  expect figures(tab)[1] == "3" and tab.is_enabled("Undo")
}

test "a paused run is undone at once, and stays paused" {
  set_time_limit(120s)
  tab = open_tab("/")
  tab.click(css("#coat-finale"))
  run_up(tab)
  dig_in(tab)
  expect figures(tab) == ["31", "1", "6"]
  tab.click("Pause")
  time = clock(tab)
  tab.click("Undo")
  expect figures(tab) == ["28", "0", "6"]
  wait(1s)
  expect tab.is_visible("Paused") and clock(tab) == time
}

test "U does nothing while a strip slides, even if that's paused, and isn't saved up" {
  set_time_limit(120s)
  tab = open_tab("/")
  run_up_wrongly(tab)
  tab.press("space")
  wait(100ms)
  for key in each("u", "p u p").words() { tab.press(key) }
  expect tab.is_disabled("Undo")
  wait(1s)
  expect figures(tab) == ["6", "1", "1"]
}

test "U does nothing after Restart, and doesn't start the clock" {
  tab = open_tab("/")
  shove_wrongly(tab)
  tab.click("Restart")
  tab.press("u")
  wait(1s)
  expect coat_letters(tab) == slipped and figures(tab) == ["4", "0", "1"] and clock(tab) == 0.0
}

test "U does nothing during Show me" {
  set_time_limit(120s)
  tab = open_tab("/")
  tab.set_frame_rate(10)
  tab.click(css("#coat-arlecchino"))
  tab.click("Show me")
  expect becomes_true(5s, () => figures(tab)[1] == "1")
  tab.press("u")
  expect figures(tab)[1] == "1" and tab.is_disabled("Undo")
  expect becomes_true(5s, () => figures(tab) == ["0", "2", "2"])
}

test "U does nothing once the coat is mended" {
  tab = open_tab("/")
  run_up(tab)
  dig_in(tab)
  tab.press("u")
  expect coat_letters(tab) == mended and figures(tab) == ["0", "1", "1"] and tab.is_disabled("Undo")
}

test "keys go on steering through an undo, and are heard when they're let go" {
  set_time_limit(120s)
  tab = open_tab("/")
  shove_wrongly(tab)
  tab.key_down("right")
  wait(200ms)
  place = points(tab, "#player", "transform")[0]
  match each("u", "mouse", "enter") {
    "mouse" => tab.click("Undo")
    "enter" => tab.press_in("Undo", "enter")
    else => tab.press("u")
  }

  expect figures(tab)[1] == "0" and points(tab, "#player", "transform")[0] == place
  wait(400ms)
  expect tab.attribute(css(".aim"), "data-way") == "down_right"
  tab.key_up("right")
  dig_in(tab)
  place_at_rest = button_place(tab)
  wait(500ms)
  expect figures(tab)[1] == "1" and button_place(tab) == place_at_rest
}

test "a run with an undo is saved and sent, and its ghost takes the shove back too" {
  set_time_limit(120s)
  tab = open_tab("/")
  play(tab, "g70Q1q30")
  tab.press("u")
  play(tab, "q1o60q100c60Q1q30")
  tab.click("Copy a challenge")
  link = copied_address(tab)
  expect link == "/#ghost=understudy-g70Q1q40u1q1o60q100c60Q1q30"
  tab.reload()
  expect tab.texts(css("#coat-understudy small")) == ["★★☆ 3.63"]
  tab.click(css("#coat-understudy"))
  tab.click("Copy my best")
  expect copied_address(tab) == link

  friend = open_as_friend(tab)
  friend.set_frame_rate(100)
  hold(friend, ["up"], 1060ms)
  expect ghost_progress(friend) == ["3.63 to beat", "6 astray on its coat"]
  wait(100ms)
  expect friend.is_visible("4 astray on its coat")
  wait(3s)
  expect friend.is_visible("Its coat is mended")
}

test "How to play lists Undo and its key" {
  tab = open_tab("/")
  tab.press("?")
  expect tab.has_text(css(".help ol"), "Press U or Undo")
  expect tab.has_text(css(".help dl"), "Undo the latest shove")
}

const stage = css("#stage")

// A phone on which Arlecchino has had three shoves, so that a press which counts twice would show.
fn phone_after_long_skid() -> BrowserTab {
  tab = open_on_touch_screen("/", 390, 800)
  tab.click(css("#coat-arlecchino"))
  wait(1s)
  hold(tab, ["left", "down"], 1s)
  hold(tab, ["space"], 1s)
  expect figures(tab) == ["9", "3", "2"]
  tab
}

test "a second finger taps Undo without digging in, and the first goes on steering" {
  set_time_limit(120s)
  tab = phone_after_long_skid()
  tab.finger_down(stage, 100.0, 100.0)
  tab.finger_move(stage, 130.0, 100.0)
  wait(800ms)
  expect tab.count(css(".aim")) == 1
  tab.finger_down("Undo", 30.0, 20.0, finger: 2)
  tab.finger_move(stage, 190.0, 100.0)
  tab.finger_up(finger: 2)
  expect figures(tab) == ["7", "2", "2"]
  wait(100ms)
  expect tab.count(css(".sliding")) == 0 and tab.count(css(".stick-base")) == 1

  top = points(tab, "#player", "transform")[0].y
  tab.finger_move(stage, 130.0, 40.0)
  wait(500ms)
  expect points(tab, "#player", "transform")[0].y < top - 20.0 and figures(tab)[1] == "2"
}

test "a tap, a click or a key on the button takes back one shove, however long it's held" {
  set_time_limit(120s)
  tab = phone_after_long_skid()
  tab.tap("Undo")
  wait(500ms)
  expect figures(tab)[1] == "2"
  tab.focus("Undo")
  tab.key_down("enter")
  tab.key_repeat("enter")
  tab.key_up("enter")
  expect figures(tab)[1] == "1"
  tab.press("r")
  hold(tab, ["left", "down"], 1s)
  hold(tab, ["space"], 1s)
  tab.click("Undo")
  expect figures(tab)[1] == "2"
}

test "a finger that scrolls from Undo or slides off it undoes nothing, nor a mouse that ends on it" {
  set_time_limit(120s)
  tab = phone_after_long_skid()
  for (x, y) in [(200.0, 20.0), (30.0, -40.0)] {
    tab.finger_down("Undo", 30.0, 20.0)
    tab.finger_move("Undo", x, y)
    tab.finger_up()
    wait(500ms)
  }

  for (from, to) in [("Undo", "Restart"), ("Restart", "Undo")] {
    tab.hover(from)
    tab.pointer_down()
    tab.hover(to)
    tab.pointer_up()
  }

  expect figures(tab) == ["9", "3", "2"]
}
