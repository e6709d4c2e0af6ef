import test_tabs { BrowserTab, css, open_tab, wait }
import ../helpers {
  address_of, button_place, clock, coat_letters, easel_letters, figures, hold, mended,
  shove_wrongly, slipped, start_letters,
}
import ../rules/cloth { Color }
import ../rules/sewn { Cut, random_sewn }

with test_tabs

test "leaving the workshop changes nothing, and the draft doesn't come back" {
  tab = open_tab("/")
  hold(tab, ["left"], 300ms)
  tab.click("Sew a coat")
  (time, place) = (clock(tab), button_place(tab))
  tab.click("31 diamonds")
  hold(tab, ["right"], 1s)
  if each(true, false) { tab.click("Leave") } else { tab.press("escape") }
  tab.click("Leave it")
  wait(1s)
  expect tab.is_visible("Paused") and (clock(tab), button_place(tab)) == (time, place)
  expect coat_letters(tab) == slipped and tab.stored_keys(:local).is_empty()
  tab.click("Sew a coat")
  expect easel_letters(tab) == mended
}

test "the Tailor's lesson waits for the workshop, and then goes on" {
  tab = open_tab("/")
  tab.click("Show me")
  wait(1s)
  tab.click("Sew a coat")
  time = clock(tab)
  wait(10s)
  expect clock(tab) == time and time > 0.9
  tab.click("Leave")
  wait(2s)
  expect coat_letters(tab) == mended and clock(tab) == 2.62
}

fn is_asking(tab: BrowserTab) -> Bool { tab.is_visible("Leave the workshop?") }

test "a name undoes no shove and is left without a question, but a painted diamond is asked about" {
  set_time_limit(120s)
  tab = open_tab("/")
  shove_wrongly(tab)
  tab.click("Sew a coat")
  tab.press("u")
  tab.type("Name", "Undo us")
  expect tab.value("Name") == "Undo us"
  tab.press("escape")
  expect tab.count(css("dialog")) == 0 and figures(tab) == ["6", "1", "1"]

  tab.click("Sew a coat")
  tab.press_in("Row 1, diamond 1: gold", "space")
  tab.type("Slips", "2")
  tab.type("Name", "Kept")
  tab.click("Slip it")
  start = start_letters(tab)
  tab.press("escape")
  expect is_asking(tab)
  tab.press("u")
  tab.click("Keep sewing")
  expect easel_letters(tab) == "C" + mended[1..] and start_letters(tab) == start and start != ""
  expect tab.value("Name") == "Kept" and tab.value("Slips") == "2" and not is_asking(tab)
  tab.click("Leave")
  tab.click("Leave it")
  expect tab.count(css("dialog")) == 0 and figures(tab) == ["6", "1", "1"]
}

// In Chromium, an Escape that follows others can reach both dialogs.
test "no number of stray Escapes loses a painted pattern, and nor does an Enter after one" {
  set_time_limit(120s)
  tab = open_tab("/")
  tab.resize(390, 800)
  tab.click("Sew a coat")
  tab.press_in("Row 1, diamond 1: gold", "space")
  for key in ["escape", "escape", "escape", "enter"] {
    tab.press("escape")
    expect is_asking(tab) and tab.bounding_box(css(".confirm")).width <= 390.0
    tab.press(key)
    wait(50ms)
    expect not is_asking(tab) and tab.is_visible("Slip it")
  }

  expect easel_letters(tab) == "C" + mended[1..]
}

test "a start, or a pattern that's painted back as it was, is left without a question" {
  tab = open_tab("/")
  tab.click("Sew a coat")
  tab.press_in("Row 1, diamond 1: gold", "space")
  tab.click("gold")
  tab.press_in("Row 1, diamond 1: crimson", "space")
  tab.type("Slips", "2")
  tab.click("Slip it")
  if each(true, false) { tab.click("Leave") } else { tab.press("escape") }
  expect tab.count(css("dialog")) == 0
}

test "a link that's opened under the workshop doesn't make its pattern a changed one" {
  tab = open_tab("/")
  tab.click("Sew a coat")
  tab.visit(address_of(random_sewn(:medium, 2, 1), "Gift"))
  expect easel_letters(tab) == mended
  tab.click("Leave")
  expect tab.count(css("dialog")) == 0 and coat_letters(tab).size == 31
}

fn is_asking_about_size(tab: BrowserTab) -> Bool {
  tab.count(css(".confirm", showing: "Start again with")) == 1
}

fn open_on_finale() -> BrowserTab {
  tab = open_tab("/")
  tab.click(css("#coat-finale"))
  tab.click("Sew a coat")
  tab
}

test "another size asks before it wipes a painted pattern, and saying no keeps the whole draft" {
  set_time_limit(120s)
  tab = open_on_finale()
  tab.click(css("[aria-label^='Row 9, diamond 2:']"))
  tab.type("Name", "Mine")
  tab.click("Slip it")
  (pattern, start) = (easel_letters(tab), start_letters(tab))
  expect pattern[45] == 'C' and start.size == 49
  tab.click("49 diamonds")
  expect tab.count(css(".confirm")) == 0
  for answer in ["button", "escape", "escape", "enter"] {
    tab.click("31 diamonds")
    expect is_asking_about_size(tab)
    if answer == "button" { tab.click("Keep sewing") } else { tab.press(answer) }
    wait(50ms)
    expect tab.count(css(".confirm")) == 0 and tab.value("Name") == "Mine"
  }

  expect (easel_letters(tab), start_letters(tab)) == (pattern, start)
  tab.click("31 diamonds")
  tab.click("Start again")
  expect easel_letters(tab) == "p".repeat(31) and start_letters(tab) == ""
}

test "another size asks nothing until a diamond has been painted" {
  tab = open_on_finale()
  tab.click("31 diamonds")
  tab.click("17 diamonds")
  expect easel_letters(tab) == "p".repeat(17) and tab.count(css(".confirm")) == 0
  tab.press_in("Row 1, diamond 1: pearl", "space")
  tab.click("49 diamonds")
  expect is_asking_about_size(tab) and easel_letters(tab) == "C" + "p".repeat(16)
}

test "another size asks nothing of a pattern that's painted back, and changes only the pattern" {
  set_time_limit(120s)
  tab = open_tab("/")
  tab.click("Sew a coat")
  tab.type("Name", "Mine")
  tab.type("Slips", "3")
  tab.press_in("Row 1, diamond 1: gold", "space")
  tab.click("gold")
  tab.press_in("Row 1, diamond 1: crimson", "space")
  tab.click("31 diamonds")
  expect easel_letters(tab) == "p".repeat(31) and tab.count(css(".confirm")) == 0
  tab.press_in("Row 1, diamond 1: pearl", "space")
  tab.click("49 diamonds")
  tab.click("Start again")
  expect easel_letters(tab) == "p".repeat(49)
  expect tab.value("Name") == "Mine" and tab.value("Slips") == "3"
  expect tab.attribute("gold", "aria-pressed") == "true"
}

// Every button that the workshop has, so that one which is added later is tried too.
fn buttons(tab: BrowserTab) -> List<Text> {
  tab.texts(css(".workshop button:enabled")).map(text => css(".workshop button", text: text))
}

test "whatever has been painted, no button or key drops it unless the player says yes" {
  set_time_limit(120s)
  (cut, color) = (each(Cut.all), each(Color.pearl, Color.forest))
  tab = open_tab("/")
  tab.click("Sew a coat")
  tab.click("{cut.diamonds} diamonds")
  tab.click(color.name)
  tab.press_in(css("#diamond-0"), "space")
  pattern = easel_letters(tab)
  if pattern == "p".repeat(pattern.size) { return }

  for key in ["escape", "backspace", "delete", "r", "u", "1"] {
    tab.press_in(css(".workshop h2"), key)
    expect_kept(tab, pattern)
  }

  hang_it = css(".workshop button", text: "Hang it")
  for button in buttons(tab).filter(button => button != hang_it) {
    tab.click(button)
    expect_kept(tab, pattern)
  }

  // This one closes the workshop, but the pattern lives on in the wardrobe.
  tab.click(hang_it)
  tab.click("Sew a coat")
  expect_kept(tab, pattern)
}

// It says no to any question.
fn expect_kept(tab: BrowserTab, pattern: Str) {
  if tab.count(css(".confirm")) > 0 { tab.click("Keep sewing") }
  wait(50ms)
  expect easel_letters(tab) == pattern
}
