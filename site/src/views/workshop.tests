import test_tabs { BrowserTab, css, open_tab, wait }
import ../helpers { button_place, clock, coat_letters, easel_letters, hold, mended, slipped }

with test_tabs

test "leaving the workshop changes nothing, and the draft doesn't come back" {
  tab = open_tab("/")
  hold(tab, ["left"], 300ms)
  tab.click("Sew a coat")
  (time, place) = (clock(tab), button_place(tab))
  tab.click("31 diamonds")
  hold(tab, ["right"], 1s)
  if each(true, false) { tab.click("Leave") } else { tab.press("escape") }
  wait(1s)
  expect tab.is_visible("Paused") and (clock(tab), button_place(tab)) == (time, place)
  expect coat_letters(tab) == slipped and tab.stored_keys(:local).is_empty()
  tab.click("Sew a coat")
  expect easel_letters(tab) == mended
}

test "the Tailor's lesson waits for the workshop, and then goes on" {
  tab = open_tab("/")
  tab.click("Show me")
  wait(1s)
  tab.click("Sew a coat")
  time = clock(tab)
  wait(10s)
  expect clock(tab) == time and time > 0.9
  tab.click("Leave")
  wait(2s)
  expect coat_letters(tab) == mended and clock(tab) == 2.62
}
