import test_tabs { css, open_tab, wait }
import ../helpers {
  button_place, clock, coat_letters, ghost_progress, hold, mend_after, play, slipped,
}

with test_tabs

test "a finished run is raced as a ghost, which ends where and when it did" {
  set_time_limit(120s)
  tab = open_tab("/")
  expect tab.count(css("#ghost")) == 0 and not tab.is_visible("Last run")
  mend_after(tab, 1s)
  (time, end) = (clock(tab).to_fixed(2), button_place(tab))
  tab.click("Race this run")
  wait(5s)
  expect ghost_progress(tab) == ["{time} to beat", "4 astray on its coat"]
    and tab.is_visible("Last run")

  hold(tab, ["left"], 1900ms)
  expect ghost_progress(tab)[1] == "4 astray on its coat"
  wait(200ms)
  expect ghost_progress(tab)[1] == "Its coat is mended" and coat_letters(tab) == slipped
  expect tab.attribute(css("#ghost"), "transform") == end
}

test "the card says who won, and by how much" {
  set_time_limit(120s)
  tab = open_tab("/")
  mend_after(tab, 1s)
  slow = clock(tab)
  tab.click("Race this run")
  mend_after(tab, 0s)
  fast = clock(tab)
  expect tab.is_visible("You beat your last run by {(slow - fast).to_fixed(2)}.")
  tab.click("Race this run")
  mend_after(tab, 2s)
  expect tab.is_visible("You finished {(clock(tab) - fast).to_fixed(2)} behind your last run.")
}

test "the Tailor can be called in halfway, and sent away again" {
  tab = open_tab("/")
  hold(tab, ["left"], 3s)
  tab.click("The Tailor")
  expect ghost_progress(tab) == ["2.62 to beat", "Its coat is mended"] and clock(tab) > 2.9
  tab.click("Nobody")
  expect tab.count(css("#ghost")) == 0
}

test "P does nothing before the first move, and a run stays paused when its rival is changed" {
  tab = open_tab("/")
  tab.set_frame_rate(100)
  tab.press("p")
  wait(1s)
  expect not tab.is_visible("Paused") and clock(tab) == 0.0
  hold(tab, ["left"], 1s)
  tab.press("p")
  tab.click("The Tailor")
  wait(2s)
  expect tab.is_visible("Paused") and clock(tab) == 1.0
  expect ghost_progress(tab) == ["2.62 to beat", "4 astray on its coat"]
}

test "a run on one coat doesn't haunt another" {
  tab = open_tab("/")
  mend_after(tab, 0s)
  tab.click("Race this run")
  tab.click(css("#coat-pierrot"))
  expect tab.count(css("#ghost")) == 0 and not tab.is_visible("Last run")
}

test "each rival is its own run, and the best isn't a slower one that came later" {
  set_time_limit(120s)
  tab = open_tab("/#ghost=understudy-e40c1m31")
  mend_after(tab, 0s)
  (fast, fast_end) = (clock(tab).to_fixed(2), button_place(tab))
  tab.press("r")
  mend_after(tab, 1s)
  slow = clock(tab).to_fixed(2)
  expect slow != fast
  for (rival, time) in [
    ("Last run", slow),
    ("The Tailor", "2.62"),
    ("Your friend", "0.72"),
    ("Your best", fast),
  ] {
    tab.click(rival)
    expect ghost_progress(tab) == ["{time} to beat", "4 astray on its coat"]
  }

  hold(tab, ["left"], 1500ms)
  expect ghost_progress(tab)[1] == "Its coat is mended"
  expect tab.attribute(css("#ghost"), "transform") == fast_end
}

test "halfway through, a ghost is drawn where the player was, and not where the player is" {
  tab = open_tab("/")
  play(tab, "c40")
  halfway = button_place(tab)

  // This run starts in the same way, since `play` coasts for ten ticks at its end.
  tab.visit("/#ghost=understudy-c40q10c60Q1q30")
  play(tab, "i40")
  expect tab.attribute(css("#ghost"), "transform") == halfway and button_place(tab) != halfway
}
