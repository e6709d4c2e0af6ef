import test_tabs { BrowserTab, css, open_tab, wait }
import ./helpers {
  clock, coat_letters, dig_in, figures, mend_after, mended, run_up, shove_wrongly, slipped,
}

with test_tabs

fn chalked_way(tab: BrowserTab) -> Text? { tab.attribute(css(".chalk"), "data-way") }

test "the chalk outlines the slipped strip of the first coat" {
  tab = open_tab("/")
  expect tab.attribute(css(".chalk .edge"), "d")
    == "M 225.0 100.0 L 300.0 0.0 L 600.0 400.0 L 525.0 500.0 Z"

  // The first seam's middle is at 337.5 150, and its arrow's tip is 8 further down the strip.
  expect (tab.attribute(css(".chalk .arrows"), "d") else "").contains("L 342.3 156.4 L")
}

test "after a wrong shove, the chalk points back along that strip" {
  tab = open_tab("/")
  shove_wrongly(tab)
  expect chalked_way(tab) == "up_right"
}

test "later coats have no chalk until it's asked for" {
  tab = open_tab("/")
  tab.click(css("#coat-pierrot"))
  expect tab.count(css(".chalk")) == 0
  tab.click("Chalk hint")
  expect tab.count(css(".chalk")) == 1
  tab.press("h")
  expect tab.count(css(".chalk")) == 0
}

test "the first coat has no chalk once it's been mended" {
  tab = open_tab("/")
  mend_after(tab, 0s)
  tab.click(css("#coat-understudy"))
  expect coat_letters(tab) == slipped and tab.count(css(".chalk")) == 0
}

test "a rival sits out the lesson, and is back afterward" {
  tab = open_tab("/#ghost=understudy-c70Q1q30")
  tab.click("Show me")
  expect tab.count(css("#ghost")) == 0
  tab.click("Show me")
  expect tab.is_visible("1.01 to beat")
}

test "the Tailor shows how, earns the player nothing, and puts the coat back" {
  tab = open_tab("/")
  tab.click("Show me")
  wait(3s)
  expect coat_letters(tab) == mended and clock(tab) == 2.62
  expect tab.count(css(".curtain-call")) == 0
  wait(2s)
  expect coat_letters(tab) == slipped and clock(tab) == 0.0
  expect tab.texts(css("#coat-understudy small")) == ["1 slip"]
}

test "steering during the lesson starts the player from the beginning" {
  tab = open_tab("/")
  tab.click("Show me")
  wait(each(2600ms, 3s))
  run_up(tab)
  expect coat_letters(tab) == slipped and clock(tab).is_near(0.7, 0.05)
  dig_in(tab)
  wait(3s)
  expect tab.count(css(".curtain-call")) == 1
}

test "the Tailor mends the last coat on the page, in par" {
  set_time_limit(120s)
  tab = open_tab("/")
  tab.set_frame_rate(10)
  tab.click(css("#coat-finale"))
  tab.click("Show me")
  wait(24500ms)
  expect figures(tab) == ["0", "6", "6"] and coat_letters(tab).starts_with("CMFMC" + "psggsp")
}

test "the clock keeps real time on a slow screen or a fast one, but a stutter counts for a tenth" {
  (frames_a_second, seconds) = each((20, 2.0), (125, 2.0), (2, 0.4))
  tab = open_tab("/")
  tab.set_frame_rate(frames_a_second)
  tab.press("up")
  wait(1s)
  before = clock(tab)
  wait(2s)
  expect (clock(tab) - before).is_near(seconds, 0.011)
}

test "random play breaks nothing" {
  set_time_limit(120s)
  tab = open_tab("/")
  tab.set_frame_rate(4)
  tab.run_random_steps(60)
}
