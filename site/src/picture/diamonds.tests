import test_tabs { css, open_tab }
import ../helpers { hold, mended, slipped, swatch_letters }

with test_tabs

test "a patch shows the color that belongs there, on just the diamonds that are astray" {
  tab = open_tab("/")
  for (place, wanted) in [(2, "gold"), (6, "crimson"), (10, "gold"), (14, "crimson")] {
    expect tab.attribute(css(".diamonds > :nth-child({place}) .patch"), "data-color") == wanted
  }

  expect tab.count(css(".patch")) == 4 and tab.count(css(".stitches")) == 13
}

test "the small pictures show the finished pattern, and the ghost's own coat" {
  tab = open_tab("/")
  tab.click("The Tailor")
  expect swatch_letters(tab, "The finished pattern") == mended
  expect swatch_letters(tab, "The ghost's coat") == slipped
  hold(tab, ["left"], 3s)
  expect swatch_letters(tab, "The ghost's coat") == mended
}

test "the pale colors shine as silk, and the deep ones glow as velvet" {
  tab = open_tab("/")
  for name in ["gold", "pearl", "sky"] { expect tab.count(css("linearGradient#dye-{name}")) == 1 }
  for name in ["crimson", "midnight", "forest"] {
    expect tab.count(css("radialGradient#dye-{name}")) == 1
  }
}
