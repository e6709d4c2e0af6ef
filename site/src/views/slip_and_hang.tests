import test_tabs { BrowserTab, becomes_true, css, open_tab, role, wait }
import ../helpers {
  address_of, button_place, clock, coat_letters, confirm_take_down, copied_address, easel_letters,
  figures, hanger_of, hold, is_in_view, mended, notices, numbered_hangers, open_as_friend,
  open_on_touch_screen, open_with_coats, play, rivals, sewn_hangers, slipped, start_letters,
  store_coat, title,
}
import ../rules/sewn { twin, twin_tape }

with test_tabs

fn status(tab: BrowserTab) -> Text { tab.texts(css(".slipping [role=status]"))[0] }

fn alerts(tab: BrowserTab) -> List<Text> { tab.texts(css(".hanging [role=alert]")) }

// Sews Understudy's pattern with Understudy's own start, which the tests know how to mend.
fn sew_twin(tab: BrowserTab, name: Str) {
  tab.click(css("#coat-understudy"))
  tab.click("Sew a coat")
  tab.type("Name", name)
  for _ in 0..60 {
    tab.click("Slip it")
    if start_letters(tab) == slipped { return }
  }

  panic("one of its few starts should have come up")
}

test "a coat sewn from Understudy is hung last, outlasts a reload, and the Tailor mends it" {
  set_time_limit(120s)
  tab = open_tab("/")
  tab.click("Sew a coat")
  expect easel_letters(tab) == mended and tab.value("Slips") == "1" and tab.is_disabled("Hang it")
  tab.click("Slip it")
  start = start_letters(tab)
  expect status(tab) == "Made 1 slip. That's 4 astray, and par is 1."
  tab.click("Hang it")
  expect title(tab) == "My coat" and coat_letters(tab) == start and tab.count(css("dialog")) == 0
  tab.reload()
  expect tab.texts(css(".hanger"))[8..] == ["Coat of the day 6 slips", "My coat 1 slip"]
  tab.click(css(".sewn-hanger .hanger"))
  tab.click("Chalk hint")
  expect coat_letters(tab) == start and figures(tab) == ["4", "0", "1"]
  expect tab.count(css(".chalk")) == 1
  tab.set_frame_rate(10)
  tab.click("Show me")
  expect becomes_true(10s, () => figures(tab) == ["0", "1", "1"])
}

test "mending a sewn coat earns its own hanger's stars, and none for the coat that it copies" {
  set_time_limit(120s)
  tab = open_tab("/")
  sew_twin(tab, "   ")
  tab.click("Hang it")
  play(tab, twin_tape)
  expect sewn_hangers(tab) == ["My coat ★★★ 1.01"]
  expect tab.texts(css("#coat-understudy small")) == ["1 slip"]
}

fn tab_to(tab: BrowserTab, target: Str) {
  for _ in 0..30 {
    if tab.is_focused(target) { return }
    tab.press("tab")
  }

  panic("the Tab key should reach it")
}

test "plain pearl is refused, and by the keyboard alone one crimson diamond slips just once" {
  set_time_limit(120s)
  tab = open_tab("/")
  tab.click("Sew a coat")
  tab.click("31 diamonds")
  tab.click("Slip it")
  expect easel_letters(tab) == "p".repeat(31) and tab.is_disabled("Hang it")
  expect status(tab)
    == "A coat of one color looks the same however it slips. Paint a diamond another color."

  tab_to(tab, "crimson")
  tab.press("enter")
  tab_to(tab, "Row 1, diamond 1: pearl")
  for key in ["down", "right", "space", "tab", "right", "right", "tab", "space"] { tab.press(key) }
  expect easel_letters(tab) == "pppppC" + "p".repeat(25) and tab.value("Slips") == "3"
  expect status(tab)
    == "Made only 1 slip, since no other would leave more astray. That's 2 astray, and par is 1."
  tab_to(tab, "Hang it")
  tab.press("enter")
  expect figures(tab) == ["2", "0", "1"] and sewn_hangers(tab) == ["My coat 1 slip"]
}

test "Finale slips anew each time with all its diamonds, and a change discards the start" {
  set_time_limit(120s)
  tab = open_tab("/")
  tab.click(css("#coat-finale"))
  tab.click("Sew a coat")
  var last = ""
  for _ in 0..10 {
    tab.click("Slip it")
    start = start_letters(tab)
    expect start != last and status(tab).starts_with("Made 6 slips.")
    expect "MgpsCF".bytes.map(letter => start.bytes.count(other => other == letter))
      == [9, 8, 8, 8, 8, 8]
    last = start
  }

  tab.press_in("Row 1, diamond 1: crimson", "space")
  tab.type("Name", "Encore")
  expect tab.is_enabled("Hang it") and start_letters(tab) == last
  tab.press_in("Row 1, diamond 2: midnight", "space")
  expect tab.is_disabled("Hang it") and start_letters(tab) == ""
  tab.click("Slip it")
  expect tab.is_enabled("Hang it")
  tab.type("Slips", "8")
  expect tab.is_disabled("Hang it") and start_letters(tab) == ""
}

test "typing a name leaves the run alone, and the name shows just as it was typed" {
  set_time_limit(120s)
  name = "Warm hands #1 <b>? 5% é"
  tab = open_tab("/")
  hold(tab, ["left"], 2s)
  tab.click("Sew a coat")
  (time, place) = (clock(tab), button_place(tab))
  tab.type("Name", name)
  wait(1s)
  expect (clock(tab), button_place(tab)) == (time, place) and time > 1.9
  expect tab.texts(css(".prompter strong")) == ["Paused"] and tab.count(css(".help")) == 0
  expect tab.count(css(".chalk")) == 1 and tab.count(css("button", text: "Sound on")) == 1
  expect tab.attribute("crimson", "aria-pressed") == "true"
  tab.click("Slip it")
  tab.click("Hang it")
  expect sewn_hangers(tab) == ["{name} 1 slip"]
  tab.click("Copy this coat")
  expect title(open_as_friend(tab)) == name
}

test "a name stops at 24 characters, however many bytes they take" {
  set_time_limit(120s)
  letter = each("W", "🎭")
  tab = open_tab("/")
  tab.click("Sew a coat")
  tab.type("Name", letter.repeat(26))
  expect tab.value("Name") == letter.repeat(24)
  tab.click("Slip it")
  tab.click("Hang it")
  tab.reload()
  expect sewn_hangers(tab) == ["{letter.repeat(24)} 1 slip"]
}

test "a friend with nothing stored gets the same coat and Tailor, by either link, unless it's cut" {
  set_time_limit(120s)
  tab = open_tab("/")
  sew_twin(tab, "Gift")
  tab.click("Hang it")
  play(tab, twin_tape)
  wait(1s)
  expect tab.is_visible("★ Under the Tailor's 2.62")
  (button, offered) = each(
    ("Copy a challenge", List.filled(1, Text("Your friend"))),
    ("Copy this coat", List<Text>()),
  )

  tab.click(button)
  link = copied_address(tab)
  friend = open_tab(link[..link.size - 1], browser: "friend")
  expect title(friend) == "Understudy" and friend.has_text(css(".toast"), "may have been cut short")
  friend.visit(link)
  expect title(friend) == "Gift" and coat_letters(friend) == slipped
  expect figures(friend) == ["4", "0", "1"] and rivals(friend)[2..] == offered
  expect friend.count(css(".ghost-progress", showing: "1.01 to beat")) == offered.size
  friend.click("The Tailor")
  expect friend.is_visible("2.62 to beat") and sewn_hangers(friend).is_empty()
  friend.click("Sew a coat")
  expect easel_letters(friend) == mended
  friend.click("Leave")
  friend.click(css("#coat-pierrot"))
  friend.reload()
  expect title(friend) == "Understudy" and sewn_hangers(friend).is_empty()
}

test "hanging a coat that's already hung only chooses it, even in a full wardrobe" {
  set_time_limit(120s)
  tab = open_with_coats(11)
  store_coat(tab, twin, "First name", 12)
  sew_twin(tab, "Second name")
  tab.click("Hang it")
  expect title(tab) == "First name" and sewn_hangers(tab)[11..] == ["First name 1 slip"]
  expect notices(tab) == ["That coat was already in the wardrobe."]
}

test "sewing from a hung coat makes another, and leaves the first as it was" {
  set_time_limit(120s)
  tab = open_tab(address_of(twin, "Twin"))
  tab.click("Keep this coat")
  tab.click("Sew a coat")
  tab.press_in("Row 1, diamond 1: gold", "space")
  tab.click("Slip it")
  tab.click("Hang it")
  expect sewn_hangers(tab) == ["Twin 1 slip", "My coat 1 slip"] and tab.address() == "/"
  tab.click(hanger_of(twin))
  expect coat_letters(tab) == slipped
}

test "a full wardrobe keeps the draft, which is hung once a coat is taken down from the workshop" {
  set_time_limit(120s)
  tab = open_with_coats(12)
  tab.click("Sew a coat")
  tab.click("Slip it")
  tab.type("Name", "Late")
  start = start_letters(tab)
  tab.click("Hang it")
  expect alerts(tab) == ["The wardrobe is full, with 12 sewn coats. Take one down to make room."]
  tab.click(css(".workshop [aria-label='Take down Coat 3']"))
  tab.press("escape")
  expect tab.count(css(".hung > div")) == 12 and alerts(tab).size == 1
  tab.click(css(".workshop [aria-label='Take down Coat 3']"))
  confirm_take_down(tab)

  // The button that had the focus has gone, and the stage still mustn't hear the keys.
  for key in ["m", "?", "down"] { tab.press(key) }
  expect alerts(tab).is_empty() and start_letters(tab) == start and clock(tab) == 0.0
  tab.click("Hang it")
  expect coat_letters(tab) == start and tab.is_visible("Sound on")
  expect sewn_hangers(tab)
    == numbered_hangers([1, 2, 4, 5, 6, 7, 8, 9, 10, 11, 12]) + ["Late 1 slip"]
}

test "a draft that the browser won't save stays open, and can be copied or hung later" {
  set_time_limit(120s)
  tab = open_tab("/")
  tab.set_storage_full(true)
  tab.click("Sew a coat")
  tab.click("Slip it")
  start = start_letters(tab)
  tab.click("Hang it")
  expect alerts(tab) == ["This browser wouldn't save the coat. Copy its link to keep it."]
  tab.click("Copy its link")
  expect coat_letters(open_as_friend(tab)) == start
  tab.set_storage_full(false)
  tab.click("Hang it")
  expect sewn_hangers(tab) == ["My coat 1 slip"] and coat_letters(tab) == start
}

test "a refusal comes into view, even if Hang it was at the foot of the screen" {
  set_time_limit(120s)
  (width, height) = each((390, 800), (1280, 540))
  tab = open_tab("/")
  tab.resize(width, height)
  tab.set_storage_full(true)
  tab.click("Sew a coat")
  tab.click("Slip it")
  tab.click("Hang it")
  wait(1s)
  expect is_in_view(tab.bounding_box(css(".hanging [role=alert]")), width, height)
}

test "the workshop fits any screen, and hanging a coat brings the stage into view" {
  set_time_limit(120s)
  (width, height) = each((320, 568), (390, 800), (667, 375), (820, 1180), (1280, 640))
  tab = open_on_touch_screen("/", width, height)
  tab.click("Sew a coat")
  tab.click("Slip it")
  tab.type("Name", "W".repeat(24))
  expect not tab.overflows_horizontally(css(".workshop, .bench"))
  tab.click("Hang it")
  wait(1s)
  expect not tab.overflows_horizontally(css("html"))
  var targets: List<Text> = [css(".clock"), css(".pedal")]
  if width == 390 { targets.push(role(:button, "Restart")) }
  if width == 1280 { targets.push(css(".sewn-hanger .name")) }
  for target in targets { expect is_in_view(tab.bounding_box(target), width, height) }
}

test "random work in the workshop breaks nothing" {
  set_time_limit(120s)
  tab = open_with_coats(2)
  tab.set_frame_rate(4)
  tab.click("Sew a coat")
  tab.run_random_steps(60)
}
