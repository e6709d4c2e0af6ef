import test_tabs { BrowserTab, css, open_blank_tab, open_tab, wait }
import ./helpers {
  address_of, clock, coat_letters, confirm_take_down, copied_address, hanger_of, hold, mend_after,
  notices, numbered_coat, numbered_hangers, open_with_coats, play, rivals, sewn_hangers, slipped,
  storage_key_of, store_coat, title,
}
import ./rules/sewn { other_twin, other_twin_tape, twin, twin_tape }

with test_tabs

fn open_with_twins(first_name: Str, second_name: Str) -> BrowserTab {
  tab = open_blank_tab()
  store_coat(tab, twin, first_name, 1)
  store_coat(tab, other_twin, second_name, 2)
  tab.visit("/")
  tab
}

test "a link's coat is only hung once it's kept, which leaves the run and its ghost alone" {
  tab = open_tab("/#ghost=VHdpbg.sewn{twin.text()}-{twin_tape}")
  hold(tab, ["left"], 300ms)
  expect sewn_hangers(tab).is_empty() and tab.stored_keys(:local).is_empty()
  tab.click("Keep this coat")
  expect tab.texts(css("[aria-current=true] .name")) == ["Twin"]
    and not tab.is_visible("Keep this coat")
  expect clock(tab) > 0.25 and tab.is_visible("1.01 to beat")
  tab.click(css("#coat-pierrot"))
  tab.reload()
  expect title(tab) == "Understudy" and sewn_hangers(tab) == ["Twin 1 slip"]

  // If this changes, the coats that people have hung may no longer be read.
  expect tab.stored(:local, "harlequin.coat.sewngggCCCCgggCCCCggg1gCgCCgCggCCCCgggg")
    == `{"name":"Twin","place":1}`
}

test "two coats of one name and pattern share no best, and a hung coat's link chooses its hanger" {
  set_time_limit(120s)
  tab = open_with_twins("Twin", "Twin")
  tab.click(hanger_of(twin))
  play(tab, twin_tape)
  expect rivals(tab) == ["Nobody", "The Tailor", "Your best", "Last run"]
  tab.click("Copy this coat")
  tab.click(hanger_of(other_twin))
  expect sewn_hangers(tab) == ["Twin ★★★ 1.01", "Twin 1 slip"]
  expect rivals(tab) == ["Nobody", "The Tailor"] and tab.count(css("#ghost")) == 0

  tab.visit(each(copied_address(tab), address_of(twin, "Another name")))
  expect tab.attribute(hanger_of(twin), "aria-current") == "true" and title(tab) == "Twin"
  expect tab.is_visible("1.01 to beat") and not tab.is_visible("Keep this coat")
  expect sewn_hangers(tab) == ["Twin ★★★ 1.01", "Twin 1 slip"]
}

test "a thirteenth coat can't be kept until one is taken down, and the rest keep their order" {
  set_time_limit(120s)
  tab = open_with_coats(12)
  tab.visit(address_of(twin, "Twin"))
  tab.click("Keep this coat")
  expect notices(tab) == ["The wardrobe is full, with 12 sewn coats. Take one down to make room."]
  tab.click("Take down Coat 5")
  tab.click("Cancel")
  expect sewn_hangers(tab).size == 12
  tab.click("Take down Coat 5")
  confirm_take_down(tab)
  tab.click("Keep this coat")
  tab.reload()
  expect sewn_hangers(tab)
    == numbered_hangers([1, 2, 3, 4, 6, 7, 8, 9, 10, 11, 12]) + ["Twin 1 slip"]
}

test "a coat that's taken down from the stage stays there, paused, and can be kept again" {
  tab = open_with_twins("First", "Second")
  tab.click(hanger_of(twin))
  hold(tab, ["left"], 300ms)
  tab.click("Take down First")
  wait(5s)
  confirm_take_down(tab)
  expect sewn_hangers(tab) == ["Second 1 slip"] and title(tab) == "First"
  expect coat_letters(tab) == slipped and tab.is_visible("Paused") and clock(tab) < 0.5
  tab.click("Keep this coat")
  expect sewn_hangers(tab) == ["Second 1 slip", "First 1 slip"]
}

test "a coat that the browser won't save stays on the stage, and the page says so" {
  tab = open_tab(address_of(twin, "Twin"))
  tab.set_storage_full(true)
  tab.click("Keep this coat")
  expect notices(tab) == ["This browser wouldn't save the coat. Copy its link to keep it."]
  expect sewn_hangers(tab).is_empty() and title(tab) == "Twin"
  tab.set_storage_full(false)
  tab.click("Keep this coat")
  expect sewn_hangers(tab) == ["Twin 1 slip"]
}

test "two tabs keep each other's coats, and each sees what the other does" {
  (one, other) = (open_tab(address_of(twin, "First")), open_tab(address_of(other_twin, "Second")))
  one.click("Keep this coat")
  other.click("Keep this coat")
  wait(100ms)
  for tab in [one, other] {
    expect sewn_hangers(tab) == ["First 1 slip", "Second 1 slip"]
  }

  other.click("Take down First")
  confirm_take_down(other)
  wait(100ms)
  expect sewn_hangers(one) == ["Second 1 slip"] and one.is_visible("Keep this coat")
}

test "a tab that never heard of a coat doesn't rename it, or hang a thirteenth beside it" {
  tab = open_with_coats(11)
  tab.visit(address_of(each(twin, other_twin), "Late"))
  store_coat(tab, twin, "Early", 12, is_heard: false)
  tab.click("Keep this coat")
  expect sewn_hangers(tab)[11..] == ["Early 1 slip"]
}

test "a saved coat that can't be read costs only itself, and is mentioned until it's set aside" {
  set_time_limit(120s)
  whole = storage_key_of(numbered_coat(2))
  (key, text) = each(
    (whole, `{"name":"Coat 2","pla`),
    (whole, `{"name":"","place":2}`),
    (whole, `{"name":"Coat 2","place":-2}`),
    (Text(whole[..whole.size - 1]), `{"name":"Coat 2","place":2}`),
    ("harlequin.coat.pierrot", `{"name":"Coat 2","place":2}`),
  )

  tab = open_with_coats(3)
  tab.store(:local, whole, none)
  tab.store(:local, key, text)
  tab.reload()
  expect notices(tab) == ["1 saved coat couldn't be read. The rest of the wardrobe is safe."]
  expect sewn_hangers(tab) == numbered_hangers([1, 3])
  tab.visit(address_of(twin, "Twin"))
  tab.click("Keep this coat")
  tab.reload()
  expect notices(tab).is_empty() and sewn_hangers(tab) == numbered_hangers([1, 3]) + ["Twin 1 slip"]
  expect tab.stored(:local, "{key}.unread") == text
}

fn mend_understudy_and_open(tab: BrowserTab, link: Str) {
  tab.click(css("#coat-understudy"))
  mend_after(tab, 0s)
  expect tab.count(css(".curtain-call")) == 1
  tab.visit(link)
}

// A test's clock starts on 1 March.
test "the best on a coat that's taken down lasts through 31 March, and a hung coat's for good" {
  set_time_limit(120s)
  tab = open_with_twins("First", "Second")
  for (sewn, tape) in [(twin, twin_tape), (other_twin, other_twin_tape)] {
    tab.click(hanger_of(sewn))
    play(tab, tape)
  }

  tab.click("Copy this coat")
  link = copied_address(tab)
  tab.click("Take down Second")
  confirm_take_down(tab)
  wait(24h * 30)
  mend_understudy_and_open(tab, link)
  expect title(tab) == "Second" and rivals(tab) == ["Nobody", "The Tailor", "Your best"]
  wait(24h)
  mend_understudy_and_open(tab, link)
  expect title(tab) == "Second" and rivals(tab) == ["Nobody", "The Tailor"]
  expect sewn_hangers(tab) == ["First ★★★ 1.01"]
}

test "a tab that never heard of a coat being hung doesn't drop its best" {
  set_time_limit(120s)
  tab = open_with_coats(1)
  tab.click("Take down Coat 1")
  confirm_take_down(tab)
  store_coat(tab, numbered_coat(1), "Coat 1", 1, is_heard: false)
  wait(24h * 40)
  mend_understudy_and_open(tab, "/")
  tab.reload()
  expect sewn_hangers(tab) == numbered_hangers([1])
}

test "a line break in a name shows as a space, but is kept on the hanger and in the link" {
  set_time_limit(120s)
  link = "/#coat=VHdvCmxpbmVz.gggCCCCgggCCCCggg1gCgCCgCggCCCCgggg"
  tab = open_tab(link)
  expect title(tab) == "Two lines"

  // Reading the page turns any line break into a space, so this goes by the name's height.
  height = tab.bounding_box(css(".scoreboard h2")).height
  tab.click("Keep this coat")
  tab.click(css("#coat-pierrot"))
  expect tab.bounding_box(css(".scoreboard h2")).height == height
  tab.reload()
  tab.click(hanger_of(twin))
  tab.click("Copy this coat")
  expect copied_address(tab) == link
}
