import test_tabs { css, open_tab, wait }
import ./helpers { clock, coat_letters, figures, hold, mend_after, play, slipped }
import ./rules/course { Course }
import ./rules/first_version { old_links }
import ./rules/tailor { tailors_tape }

with test_tabs

test "a friend who opens the copied link races the run" {
  set_time_limit(120s)
  tab = open_tab("/")
  mend_after(tab, 1s)
  time = clock(tab)
  tab.click("Copy a challenge")
  (site, run) = (tab.copied() else "").cut('#')
  expect site.starts_with("http")

  friend = open_tab("/#{run else ""}", browser: "friend")
  expect friend.texts(css(".choices [aria-pressed=true]")) == ["Your friend"]
  expect friend.is_visible("{time.to_fixed(2)} to beat")
  expect friend.texts(css("#coat-understudy small")) == ["1 slip"]
  mend_after(friend, 0s)
  expect friend.is_visible("You beat your friend by {(time - clock(friend)).to_fixed(2)}.")
}

test "a friend's ghost stays with its own coat" {
  tab = open_tab("/#ghost=understudy-c70Q1q30")
  tab.click(css("#coat-pierrot"))
  expect tab.count(css("#ghost")) == 0 and not tab.is_visible("Your friend")
  tab.click(css("#coat-understudy"))
  expect tab.is_visible("1.01 to beat") and tab.is_visible("Your friend")
}

test "a link's ghost comes before the player's own best" {
  tab = open_tab("/")
  mend_after(tab, 0s)
  tab.visit("/#ghost=understudy-e40c1m31")
  expect tab.is_visible("0.72 to beat")
    and tab.is_visible("Your best")
    and tab.is_visible("Last run")
}

test "a link that was cut short is explained, and the game goes on" {
  tab = open_tab("/#ghost=understudy-c70Q")
  expect tab.has_text(css(".toast"), "may have been cut short")
  expect coat_letters(tab) == slipped and tab.count(css("#ghost")) == 0
}

test "a link can lead to the coat of another day" {
  course = Course.daily(20_000)
  tape = tailors_tape(course.slipped_coat()) else panic("the Tailor mends every coat")
  tab = open_tab("/#ghost={Challenge { course, tape }.text()}")
  expect tab.texts(css(".scoreboard h2")) == ["Daily coat 20000"] and tab.is_visible("Your friend")
}

// The rules' own tests run as native code, and this runs the same links through the page's.
test "the page takes up the first version's links" {
  set_time_limit(120s)
  tab = open_tab("/")
  for (text, ticks) in old_links {
    tab.visit("/#ghost={text}")
    expect tab.is_visible("{(F64(ticks) / 100.0).to_fixed(2)} to beat")
      and tab.count(css(".toast")) == 0
  }
}

test "a run of over half an hour is saved, but can't be copied as a challenge" {
  set_time_limit(5m)
  tab = open_tab("/")

  // These are the fewest frames at which the clock keeps real time.
  tab.set_frame_rate(10)
  mend_after(tab, 30m)
  expect tab.texts(css(".curtain-call button")) == ["Race this run", "Next coat"]
  expect tab.has_text(css("#coat-understudy small"), "★★☆ 30:0")
}

test "an old link whose first shove came from a bounce plays as it did" {
  text = "pierrot-g50e37g115i60m30a40Q1q30o80a80Q1q30g80c70Q1q30"
  sent = Challenge.from_text(text) else panic("it's accepted")
  expect sent.tape.played_on(sent.course.slipped_coat()).shoves == 4

  tab = open_tab("/#ghost={text}")
  tab.set_frame_rate(10)
  hold(tab, ["up"], 8s)
  expect tab.texts(css(".ghost-progress p > *")) == ["7.35 to beat", "Its coat is mended"]
}

test "a run that glided on from a bounce is sent with its time, and its ghost glides on too" {
  set_time_limit(120s)
  tab = open_tab("/")
  tab.click(css("#coat-pierrot"))
  play(tab, "g50e37g115i60q40o40Q1q30o100c60Q1q30o30a40Q1q30")
  expect clock(tab) == 6.65 and figures(tab) == ["0", "3", "3"]
  tab.click("Copy a challenge")
  (_, run) = (tab.copied() else "").cut('#')

  // The first shove that the player made began at 3.42.
  friend = open_tab("/#{run else ""}", browser: "friend")
  friend.set_frame_rate(10)
  hold(friend, ["up"], 3300ms)
  expect friend.texts(css(".ghost-progress p > *")) == ["6.65 to beat", "8 astray on its coat"]
  wait(4s)
  expect friend.is_visible("Its coat is mended")
}
