import test_tabs { BrowserTab, css, open_tab }
import ../helpers { easel_letters, mended, open_on_touch_screen }

with test_tabs

const easel = css(".easel")

fn open_workshop() -> BrowserTab {
  tab = open_tab("/")
  tab.click("Sew a coat")
  tab
}

test "the colors are sorted into silk and velvet" {
  tab = open_workshop()
  expect tab.texts(css("[aria-label=Silk] button")) == ["gold", "pearl", "sky"]
  expect tab.texts(css("[aria-label=Velvet] button")) == ["crimson", "midnight", "forest"]
}

test "a click paints one diamond, and passing over others afterward paints nothing" {
  tab = open_workshop()
  tab.click("sky")
  tab.click("Row 2, diamond 4: crimson")
  tab.hover("Row 5, diamond 1: gold")
  tab.right_click("Row 5, diamond 1: gold")
  expect easel_letters(tab) == "ggg" + "CCCs" + "ggg" + "CCCC" + "ggg"
}

// The first coat's diamonds are 150 wide and 200 tall.
test "a quick drag paints every diamond that it crosses, and ends when it's let go off the coat" {
  tab = open_workshop()
  tab.click("forest")
  tab.point_at(easel, 150.0, 100.0)
  tab.pointer_down()
  tab.point_at(easel, 450.0, 500.0)
  tab.point_at(easel, 700.0, 500.0)
  tab.pointer_up()
  tab.point_at(easel, 75.0, 400.0)
  expect easel_letters(tab) == "Fgg" + "CFCC" + "gFg" + "CCFC" + "ggF"
}

test "on a phone a tap paints, and two fingers each paint their own line without scrolling" {
  set_time_limit(120s)
  tab = open_on_touch_screen("/", 390, 800)
  tab.tap("Sew a coat")
  tab.tap("midnight")
  tab.tap("Row 1, diamond 2: gold")
  top = tab.bounding_box(easel).y
  tab.finger_down(easel, 75.0, 400.0)
  tab.finger_down(easel, 525.0, 400.0, finger: 2)
  tab.finger_move(easel, 75.0, 200.0)
  tab.finger_move(easel, 375.0, 400.0, finger: 2)
  tab.finger_up()
  tab.finger_up(finger: 2)
  expect easel_letters(tab) == "gMg" + "MCCC" + "ggg" + "MCMM" + "ggg"
  expect tab.bounding_box(easel).y == top
}

test "the arrows move over the coat and stop at its edges, and a number chooses the color" {
  tab = open_workshop()
  tab.focus("Row 1, diamond 1: gold")
  for key in "up left 2 space down down right 3 enter end down 9 0 space up right 6 space".words() {
    tab.press(key)
  }

  expect easel_letters(tab) == "pgg" + "CCCC" + "gsg" + "CCCF" + "ggs"
  tab.press("up")
  expect tab.is_focused("Row 3, diamond 3: gold")
}

test "another size starts again in plain pearl, and the same size changes nothing" {
  tab = open_workshop()
  tab.click("17 diamonds")
  expect easel_letters(tab) == mended
  tab.click("49 diamonds")
  tab.press_in("Row 9, diamond 5: pearl", "space")
  expect easel_letters(tab) == "p".repeat(48) + "C"
  tab.click("17 diamonds")
  tab.click("Start again")
  expect easel_letters(tab) == "p".repeat(17)
}
