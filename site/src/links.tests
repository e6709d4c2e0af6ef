import test_tabs { BrowserTab, css, open_tab, wait }
import ./helpers {
  address_of, button_place, clock, coat_letters, copied_address, figures, ghost_progress, hold,
  mend_after, notices, open_as_friend, open_with_records, play, rivals, slipped, title,
}
import ./rules/course { Course }
import ./rules/first_version { old_links }
import ./rules/sewn { other_twin, twin, twin_tape }
import ./rules/tailor { tailors_tape }

with test_tabs

test "a friend who opens the copied link races the run" {
  set_time_limit(120s)
  tab = open_tab("/")
  mend_after(tab, 1s)
  time = clock(tab)
  tab.click("Copy a challenge")
  expect (tab.copied() else "").starts_with("http")

  friend = open_as_friend(tab)
  expect friend.texts(css(".choices [aria-pressed=true]")) == ["Your friend"]
  expect friend.is_visible("{time.to_fixed(2)} to beat")
  expect friend.texts(css("#coat-understudy small")) == ["1 slip"]
  mend_after(friend, 0s)
  expect friend.is_visible("You beat your friend by {(time - clock(friend)).to_fixed(2)}.")
}

test "a friend's ghost stays with its own coat" {
  tab = open_tab("/#ghost=understudy-c70Q1q30")
  tab.click(css("#coat-pierrot"))
  expect tab.count(css("#ghost")) == 0 and not tab.is_visible("Your friend")
  tab.click(css("#coat-understudy"))
  expect tab.is_visible("1.01 to beat") and tab.is_visible("Your friend")
}

test "a reload goes back to a link's coat, but only until another is chosen" {
  tab = open_tab("/?from=chat#ghost=arlecchino-e37c1m36d74p37f37n58Q31")
  tab.click(css("#coat-arlecchino"))
  tab.reload()
  expect tab.is_visible("3.11 to beat")
  tab.click(css("#coat-pierrot"))
  expect tab.address() == "/?from=chat" and title(tab) == "Pierrot"
  tab.reload()
  expect title(tab) == "Understudy" and tab.count(css("#ghost")) == 0
}

test "a link that's been left can be opened again, and a second link takes the first's place" {
  tab = open_tab("/#ghost=understudy-c70Q1q30")
  tab.click(css("#coat-pierrot"))
  tab.visit("/#ghost=understudy-c70Q1q30")
  expect tab.is_visible("1.01 to beat")
  tab.visit("/#ghost=arlecchino-e37c1m36d74p37f37n58Q31")
  tab.reload()
  expect tab.is_visible("3.11 to beat")
}

test "a link's ghost comes before the player's own best" {
  tab = open_tab("/")
  mend_after(tab, 0s)
  tab.visit("/#ghost=understudy-e40c1m31")
  expect tab.is_visible("0.72 to beat")
    and tab.is_visible("Your best")
    and tab.is_visible("Last run")
}

test "a link that was cut short is explained, and the game goes on" {
  tab = open_tab("/#ghost=understudy-c70Q")
  expect tab.has_text(css(".toast"), "may have been cut short")
  expect coat_letters(tab) == slipped and tab.count(css("#ghost")) == 0
}

test "a link can lead to the coat of another day" {
  course = Course.daily(20_000)
  tape = tailors_tape(course.slipped_coat()) else panic("the Tailor mends every coat")
  tab = open_tab("/#ghost={Challenge { course, tape }.text()}")
  expect title(tab) == "Daily coat 20000" and tab.is_visible("Your friend")
}

// The rules' own tests run as native code, and this runs the same links through the page's.
test "the page takes up the first version's links" {
  set_time_limit(120s)
  tab = open_tab("/")
  for (text, ticks) in old_links {
    tab.visit("/#ghost={text}")
    expect tab.is_visible("{(F64(ticks) / 100.0).to_fixed(2)} to beat")
      and tab.count(css(".toast")) == 0
  }
}

test "a run of over half an hour is saved, but can't be copied as a challenge" {
  set_time_limit(10m)
  tab = open_tab("/")

  // These are the fewest frames at which the clock keeps real time.
  tab.set_frame_rate(10)
  mend_after(tab, 30m)
  expect tab.texts(css(".curtain-call button")) == ["Race this run", "Next coat"]
  expect tab.has_text(css("#coat-understudy small"), "★★☆ 30:0")
}

test "an old link whose first shove came from a bounce plays as it did" {
  text = "pierrot-g50e37g115i60m30a40Q1q30o80a80Q1q30g80c70Q1q30"
  sent = Challenge.from_text(text) else panic("it's accepted")
  expect sent.tape.played_on(sent.course.slipped_coat()).shoves == 4

  tab = open_tab("/#ghost={text}")
  tab.set_frame_rate(10)
  hold(tab, ["up"], 8s)
  expect ghost_progress(tab) == ["7.35 to beat", "Its coat is mended"]
}

test "a run that glided on from a bounce is sent with its time, and its ghost glides on too" {
  set_time_limit(120s)
  tab = open_tab("/")
  tab.click(css("#coat-pierrot"))
  play(tab, "g50e37g115i60q40o40Q1q30o100c60Q1q30o30a40Q1q30")
  expect clock(tab) == 6.65 and figures(tab) == ["0", "3", "3"]
  tab.click("Copy a challenge")

  // The first shove that the player made began at 3.42.
  friend = open_as_friend(tab)
  friend.set_frame_rate(10)
  hold(friend, ["up"], 3300ms)
  expect ghost_progress(friend) == ["6.65 to beat", "8 astray on its coat"]
  wait(4s)
  expect friend.is_visible("Its coat is mended")
}

const copied_notice = "Link copied. Whoever opens it races your ghost."

test "a best is copied later as the same link that its card gave" {
  set_time_limit(120s)
  tab = open_tab("/")
  expect not tab.is_visible("Copy my best")
  play(tab, "e40c1m31")
  wait(1s)
  tab.click("Copy a challenge")
  from_card = tab.copied()
  expect clock(tab) == 0.72 and notices(tab) == [copied_notice]

  // The slower run's link takes its place on the clipboard.
  tab.press("r")
  mend_after(tab, 3s)
  tab.click("Copy a challenge")
  expect clock(tab) == 4.01 and tab.copied() != from_card
  tab.reload()
  tab.click(css("#coat-understudy"))
  tab.click("Copy my best")
  expect tab.copied() == from_card and notices(tab) == [copied_notice]
  expect open_as_friend(tab).is_visible("0.72 to beat")
  tab.click(css("#coat-columbine"))
  expect not tab.is_visible("Copy my best")
}

// The saved time is wrong, since only the inputs should matter.
fn open_with_best(tape: Str) -> BrowserTab {
  record = `{"ticks":50,"feats":{"made_par":true,"beat_tailor":true},"tape":"` + tape + `"}`
  tab = open_with_records(`{"by_course":{"understudy":` + record + "}}")
  tab.click(css("#coat-understudy"))
  tab
}

test "a best of just half an hour can be sent" {
  set_time_limit(120s)
  tab = open_with_best("q179899c70Q1q30")
  tab.click("Copy my best")
  expect open_as_friend(tab).is_visible("30:00.00 to beat")
}

test "a best that a friend's page would refuse isn't copied, and the page says why" {
  (tape, reason) = each(
    ("q179900c70Q1q30", "That run is too long to send, since it took over half an hour."),
    ("q900", "That saved run doesn't mend the coat, so it can't be sent."),
    ("oops", "That saved run doesn't mend the coat, so it can't be sent."),
  )

  tab = open_with_best(tape)
  tab.click("Copy my best")
  expect tab.copied() is none and notices(tab) == [reason]
}

test "copying a best leaves the run that's under way, its keys and its rival alone" {
  set_time_limit(120s)
  tab = open_with_best(each("e40c1m31", "q900"))
  tab.click("The Tailor")
  tab.set_frame_rate(100)
  tab.key_down("down")
  tab.key_down("right")
  wait(300ms)
  tab.click("Copy my best")
  wait(400ms)
  tab.key_up("down")
  tab.key_up("right")
  hold(tab, ["space"], 10ms)
  wait(1500ms)
  expect notices(tab).size == 1 and tab.texts(css(".choices [aria-pressed=true]")) == ["The Tailor"]
  tab.click("Copy a challenge")
  expect (tab.copied() else "").ends_with("#ghost=understudy-c70Q1q30")
}

test "and a paused run stays paused" {
  tab = open_with_best("e40c1m31")
  hold(tab, ["left"], 300ms)
  tab.press("p")
  (time, place) = (clock(tab), button_place(tab))
  tab.click("Copy my best")
  wait(1s)
  expect notices(tab) == [copied_notice] and tab.is_visible("Paused")
  expect clock(tab) == time and button_place(tab) == place
}

test "a sewn coat's link opens it with no ghost, even after a challenge on the same coat" {
  tab = open_tab("/#ghost=VHdpbg.sewn{twin.text()}-{twin_tape}")
  expect title(tab) == "Twin" and tab.is_visible("1.01 to beat")
  tab.click("Copy this coat")
  expect notices(tab) == ["Link copied. Whoever opens it can play this coat."]
  tab.visit(copied_address(tab))
  expect title(tab) == "Twin" and coat_letters(tab) == slipped and figures(tab) == ["4", "0", "1"]
  expect rivals(tab) == ["Nobody", "The Tailor"] and tab.count(css("#ghost")) == 0
}

test "a friend's ghost doesn't show on another sewn coat, or on the coat that it was copied from" {
  tab = open_tab("/#ghost=VHdpbg.sewn{twin.text()}-{twin_tape}")
  tab.click(css("#coat-understudy"))
  expect title(tab) == "Understudy" and rivals(tab) == ["Nobody", "The Tailor"]
  tab.visit(address_of(other_twin, "Twin"))
  expect coat_letters(tab) != slipped and rivals(tab) == ["Nobody", "The Tailor"]
}

test "a sewn coat's best is copied as the link that its card gave" {
  set_time_limit(120s)
  tab = open_tab(address_of(twin, "Twin"))
  play(tab, twin_tape)
  wait(1s)
  tab.click("Copy a challenge")
  from_card = tab.copied()
  tab.click("Copy this coat")
  tab.reload()
  tab.click("Copy my best")
  expect tab.copied() == from_card
  expect copied_address(tab) == "/#ghost=VHdpbg.sewn{twin.text()}-{twin_tape}"
}

test "a link whose start couldn't come from its pattern gets a message, and changes nothing" {
  pattern = "gggCCCCgggCCCCggg"

  // These are mended, of the wrong par, short of a gold, and slipped along a strip of two.
  rest = each("1{pattern}", "2{slipped}", "1CCgCCgCggCCCCgggg", "1CgggCCCgggCCCCggg")
  tab = open_tab(address_of(other_twin, "Twin"))
  hold(tab, ["left"], 300ms)
  tab.press("p")
  before = (coat_letters(tab), button_place(tab))
  tab.visit("/#coat=VHdv.{pattern}{rest}")
  expect notices(tab) == ["That link's coat can't be opened. It may have been cut short."]
  expect title(tab) == "Twin" and (coat_letters(tab), button_place(tab)) == before
  expect tab.is_visible("Paused") and tab.stored_keys(:local).is_empty()
}

// A test's address has to start with one slash, but the browser drops a "/." before more of them.
fn open_at(address: Str, browser: Str = "tab") -> BrowserTab {
  open_tab("/.{address}", browser: browser)
}

test "a link at an address with a doubled slash is left as any other is" {
  set_time_limit(120s)
  place = each("//", "///", "//?a=1")
  link = each("ghost=understudy-c70Q1q30", "coat=VHdpbg.gggCCCCgggCCCCggg1gCgCCgCggCCCCgggg")
  tab = open_at("{place}#{link}")
  expect tab.address() == "{place}#{link}"
  expect tab.is_visible("Your friend") or title(tab) == "Twin"
  tab.click(css("#coat-pierrot"))
  expect title(tab) == "Pierrot" and not tab.address().has('#')
  tab.reload()
  expect title(tab) == "Understudy" and rivals(tab) == ["Nobody", "The Tailor"]
}

// Every character that can be typed, but for the # that would end the query.
fn oddest_query() -> Text {
  var query = "?a="
  for code in u8(' ')..='~' {
    if code != '#' { query.push(code) }
  }

  query
}

fn query_of(tab: BrowserTab) -> Text {
  (tab.address().cut('#').0.cut('?').1 else "").percent_decode_lenient().utf8_lossy()
}

test "at any address that serves the page, a link can be passed on and left" {
  set_time_limit(120s)
  path = each("/", "//", "////", "//index.html")
  query = each(Text(""), "?", "?next=//elsewhere//", oddest_query())
  tab = open_at("{path}{query}#ghost=VHdpbg.sewn{twin.text()}-{twin_tape}")
  first_query = query_of(tab)
  tab.click("Copy this coat")
  (_, after_scheme) = (tab.copied() else "").cut_text("://")
  friend = open_at("/{(after_scheme else "").cut('/').1 else ""}", browser: "friend")
  expect title(friend) == "Twin"

  tab.click(css("#coat-pierrot"))
  expect title(tab) == "Pierrot" and not tab.address().has('#')
  expect query_of(tab) == first_query
  tab.reload()
  expect title(tab) == "Understudy" and rivals(tab) == ["Nobody", "The Tailor"]
}
