import test_tabs { BrowserTab, css, open_tab, wait }
import ../helpers { hold, mended, slipped }

with test_tabs

// The colors of the diamonds in the small picture that has this label, in reading order.
fn swatch_letters(tab: BrowserTab, label: Str) -> Text {
  diamonds = `.swatch[aria-label="` + label + `"] > path`
  var letters = ""
  for place in 1..=tab.count(css(diamonds)) {
    name = tab.attribute(css("{diamonds}:nth-child({place})"), "class") else ""
    letters.add("{Char((Color.from_name(name) else panic("a diamond has a color")).letter)}")
  }

  letters
}

test "a patch shows the color that belongs there, on just the diamonds that are astray" {
  tab = open_tab("/")
  for (place, wanted) in [(2, "gold"), (6, "crimson"), (10, "gold"), (14, "crimson")] {
    expect tab.attribute(css(".diamonds > :nth-child({place}) .patch"), "data-color") == wanted
  }

  expect tab.count(css(".patch")) == 4 and tab.count(css(".stitches")) == 13
}

test "the small pictures show the finished pattern, and the ghost's own coat" {
  tab = open_tab("/")
  tab.click("The Tailor")
  expect swatch_letters(tab, "The finished pattern") == mended
  expect swatch_letters(tab, "The ghost's coat") == slipped
  hold(tab, ["left"], 3s)
  expect swatch_letters(tab, "The ghost's coat") == mended
}

test "the pale colors shine as silk, and the deep ones glow as velvet" {
  tab = open_tab("/")
  for name in ["gold", "pearl", "sky"] { expect tab.count(css("linearGradient#dye-{name}")) == 1 }
  for name in ["crimson", "midnight", "forest"] {
    expect tab.count(css("radialGradient#dye-{name}")) == 1
  }
}
