import test_tabs { css, open_blank_tab, open_tab, role, wait }
import ./helpers {
  button_place, clock, coat_letters, dig_in, figures, hold, run_up, shove_wrongly, slipped, title,
}

with test_tabs

test "README.md's first coat is mended as it says, by a quick player or a slow one" {
  set_time_limit(120s)
  tab = open_tab("/")
  expect title(tab) == "Understudy" and tab.count(css(".patch")) == 4
  expect tab.attribute(css(".chalk"), "data-way") == "down_right"
  tab.key_down("down")
  tab.key_down("right")
  wait(each(500ms, 1s, 1500ms))
  expect tab.count(css(".aim")) == 1
  dig_in(tab)
  wait(1s)
  expect tab.count(css(".feats .earned")) == 3
  tab.click("Next coat")
  expect title(tab) == "Arlecchino"
}

test "the clock waits for the first move, and stops when the coat is mended" {
  tab = open_tab("/")
  wait(5s)
  expect clock(tab) == 0.0 and figures(tab) == ["4", "0", "1"]
  run_up(tab)
  dig_in(tab)
  wait(5s)

  // That's 0.7 seconds of run-up and 0.3 of skid, give or take a frame.
  expect clock(tab).is_near(1.0, 0.03) and figures(tab) == ["0", "1", "1"]
  expect tab.is_visible("Mended in {clock(tab).to_fixed(2)}")
}

test "a wrong shove is counted, and so are the diamonds that it puts astray" {
  tab = open_tab("/")
  shove_wrongly(tab)
  expect figures(tab) == ["6", "1", "1"]
}

test "a brake that's too slow is explained" {
  tab = open_tab("/")
  hold(tab, ["down"], 200ms)
  expect not tab.is_visible("Too slow to bite.")
  dig_in(tab)
  expect tab.is_visible("Too slow to bite.") and figures(tab) == ["4", "0", "1"]
  tab.press("r")
  run_up(tab)
  expect not tab.is_visible("Too slow to bite.")
}

test "restarting in the middle of a skid puts everything back" {
  tab = open_tab("/")
  start = button_place(tab)
  run_up(tab)
  tab.press("space")
  wait(100ms)
  tab.press("r")
  wait(1s)
  expect coat_letters(tab) == slipped and button_place(tab) == start and clock(tab) == 0.0
  expect tab.count(css(".sliding")) == 0
}

test "a pause stops the clock until the player steers again" {
  tab = open_tab("/")
  run_up(tab)
  tab.click("Pause")
  wait(10s)
  expect clock(tab).is_near(0.7, 0.03) and tab.is_visible("Resume")
  hold(tab, ["right"], 300ms)
  expect clock(tab).is_near(1.0, 0.06) and tab.is_visible("Pause")
}

test "Space doesn't press the button that was last clicked" {
  tab = open_tab("/")
  tab.click("Restart")
  run_up(tab)
  dig_in(tab)
  expect tab.is_visible(role(:region, "Result"))
}

test "a brake that's held through the finish doesn't press anything, or start the next run" {
  tab = open_tab("/")
  run_up(tab)
  tab.key_down("space")
  wait(1s)
  tab.key_repeat("space")
  tab.key_up("space")
  tab.click("Next coat")
  expect title(tab) == "Arlecchino" and clock(tab) == 0.0
}

test "the pedal digs in" {
  tab = open_tab("/")
  run_up(tab)
  tab.click("Dig in")
  wait(500ms)
  expect figures(tab) == ["0", "1", "1"]
}

test "any coat can be taken from the wardrobe, even in the middle of a run" {
  tab = open_tab("/")
  run_up(tab)
  tab.click(css("#coat-finale"))
  expect tab.texts(css("[aria-current=true] .name")) == ["Finale"]
  expect coat_letters(tab).size == 49 and figures(tab)[2] == "6" and clock(tab) == 0.0
  expect figures(tab)[0] == "{tab.count(css(".patch"))}"
}

test "there's another coat of the day tomorrow" {
  tab = open_tab("/")
  tab.click(css(".hanger", showing: "Coat of the day"))
  first = coat_letters(tab)
  tab.reload()
  tab.click(css(".hanger", showing: "Coat of the day"))
  expect coat_letters(tab) == first
  wait(24h)
  tab.reload()
  tab.click(css(".hanger", showing: "Coat of the day"))
  expect coat_letters(tab) != first
}

// A test's clock starts just after 09:00 UTC on day 20878.
test "the coat of the day changes at midnight UTC in any time zone, when the page is next loaded" {
  tab = open_blank_tab()
  tab.set_time_zone(each("Asia/Tokyo", "America/Los_Angeles"))
  tab.visit("/")
  wait(14h + 58m)
  tab.reload()
  wait(3m)
  expect tab.has_text(css("#coat-day20878"), "Coat of the day")
  tab.reload()
  expect tab.has_text(css("#coat-day20879"), "Coat of the day")
}

test "leaving the window pauses the clock" {
  tab = open_tab("/")
  run_up(tab)
  tab.hide()
  wait(2s)
  tab.show()
  wait(2s)
  expect tab.is_visible("Paused") and clock(tab).is_near(0.7, 0.03)
}

test "reading the help pauses the run, and its keys don't steer" {
  tab = open_tab("/")
  run_up(tab)
  tab.click("How to play")
  place = button_place(tab)
  hold(tab, ["left"], 2s)
  tab.click("Back to the coat")
  expect button_place(tab) == place and tab.is_visible("Paused")
}

test "the question mark opens the help" {
  tab = open_tab("/")
  tab.press("?")
  expect tab.is_visible("Back to the coat")
}

test "the help opens at its top, and the keyboard can reach its end, on any screen" {
  set_time_limit(120s)
  (width, height) = each((320, 568), (844, 390), (1280, 640))
  tab = open_tab("/")
  tab.resize(width, height)
  tab.press("?")
  wait(500ms)
  expect tab.bounding_box(css(".help h2")).y >= tab.bounding_box(css(".help")).y
  tab.press("tab")
  tab.press("enter")
  expect tab.count(css(".help")) == 0
}
