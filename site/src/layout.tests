// What a player needs during a run stays in view, and no message covers it.
import random
import test_tabs { BoundingBox, BrowserTab, css, open_tab, role, wait }
import ./helpers {
  clock, figures, hold, is_in_view, is_inside, mend_after, notices, open_on_touch_screen,
  run_up_wrongly, title,
}
import ./rules/challenge { Challenge }
import ./rules/link { Link }
import ./rules/named { Name, name_for }
import ./rules/sewn { twin, twin_tape }

with test_tabs

// These are Dig in, Undo, Restart and Pause.
fn run_buttons(tab: BrowserTab) -> List<BoundingBox> {
  pause = if tab.is_visible("Resume") { "Resume" } else { "Pause" }
  ["Dig in", "Undo", "Restart", pause].map(label => tab.bounding_box(role(:button, label)))
}

fn expect_run_in_view(tab: BrowserTab, width: Int, height: Int) {
  parts = run_buttons(tab)
    + [".clock", ".lining", ".scoreboard bdi"].map(selector => tab.bounding_box(css(selector)))
  for at, part in parts {
    expect is_in_view(part, width, height)
    expect not parts[..at].any(other => other.overlaps(part))
  }

  expect not tab.overflows_horizontally(css("html, .scoreboard, .scoreboard h2"))
}

fn challenge_named(name: Name) -> Text {
  challenge = Challenge.from_text("sewn{twin.text()}-{twin_tape}") else panic("it mends the coat")
  "/#{Link.ghost(challenge, name).text()}"
}

test "a run is in view with the whole stage, as the page opens and once a coat has been chosen" {
  set_time_limit(120s)
  (width, height) =
    each((320, 568), (390, 664), (390, 760), (390, 800), (844, 390), (820, 1180), (1280, 640))

  tab = if each(true, false) { open_on_touch_screen("/", width, height) } else { open_tab("/") }
  tab.resize(width, height)
  expect_run_in_view(tab, width, height)
  expect is_in_view(tab.bounding_box(css("#stage")), width, height)
  tab.click(css("#coat-finale"))
  wait(1s)
  expect_run_in_view(tab, width, height)
  expect is_in_view(tab.bounding_box(css("#stage")), width, height)
}

test "on a phone that's held sideways, Undo, Pause and Restart are tapped without scrolling" {
  set_time_limit(120s)
  (width, height) = each((667, 375), (800, 390), (844, 390))
  tab = open_on_touch_screen("/", width, height)
  expect_run_in_view(tab, width, height)
  run_up_wrongly(tab)
  tab.tap("Dig in")
  wait(500ms)
  expect figures(tab) == ["6", "1", "1"]
  tab.tap("Undo")
  expect figures(tab) == ["4", "0", "1"]
  tab.tap("Pause")
  time = clock(tab)
  wait(1s)
  expect clock(tab) == time and time > 1.0
  expect_run_in_view(tab, width, height)
  tab.tap("Restart")
  expect clock(tab) == 0.0
}

test "a long name shows in full, and pushes nothing off a phone's screen" {
  set_time_limit(120s)
  (width, height) = each((390, 664), (667, 375), (800, 390), (844, 390))
  birthday = "/#coat=SEFQUFkgQklSVEhEQVkgTUFSR09UIE1X.gggCCCCgggCCCCggg1gCgCCgCggCCCCgggg"
  tab = open_on_touch_screen(birthday, width, height)
  expect title(tab) == "HAPPY BIRTHDAY MARGOT MW"
  expect_run_in_view(tab, width, height)
  tab.visit(challenge_named("WWWWWWWWWWWWWWWWWWWWWWWW"))
  expect title(tab) == "W".repeat(24) and tab.is_visible("1.01 to beat")
  expect_run_in_view(tab, width, height)
}

// A name can come from a link, so it may have any characters, and these take the most room.
table Piece   | text: Str {
  wide_letter | "W"
  word        | "MW "
  emoji       | "🎭"
  ligature    | "\u{fdfd}"
  widest_sign | "\u{2031}"
  tab_stop    | "W\t"
  new_line    | "W\n"
  other_lines | "W\r\u{c}\u{85}\u{2028}"
}

// A phone's short side and its long one. Each try takes seconds in Chromium, so the tests draw a
// few for themselves, where parameters would be given hundreds of values.
fn random_phone(seed: Int) -> (Int, Int) {
  var rng = random.new(u32(seed))
  (320 + rng.below(161), 568 + rng.below(533))
}

test "a run has all that it needs in view, on any phone held either way, whatever its coat's name" {
  set_time_limit(120s)
  piece = each(Piece.all)
  (short, long) = each((320, 568), random_phone(Int(piece)))
  name = name_for(piece.text.repeat(24))
  tab = open_on_touch_screen(challenge_named(name), short, long)
  tab.set_frame_rate(10)
  for (width, height) in [(short, long), (long, short)] {
    tab.resize(width, height)
    expect_run_in_view(tab, width, height)

    // Steering brings the page back from wherever a button that's further down had scrolled it.
    tab.tap("Copy this coat")
    hold(tab, ["left"], 200ms)
    expect_run_in_view(tab, width, height)

    // So does resuming after a scroll, which leaves the focus on the stage.
    tab.press("p")
    tab.scroll_by(css(".prompter"), 0.0, 80.0)
    wait(200ms)
    hold(tab, ["right"], 200ms)
    expect_run_in_view(tab, width, height)
    tab.tap("The Tailor")
    tab.press("r")
    expect_run_in_view(tab, width, height)
  }
}

// Stet shows notices of its own in #notices.
fn expect_buttons_clear(tab: BrowserTab) {
  buttons = run_buttons(tab)
  for message in tab.bounding_boxes(css(".toasts, #notices > *")) {
    expect not buttons.any(button => button.overlaps(message))
  }
}

test "the warning of a failed save leaves the next run's buttons clear" {
  set_time_limit(120s)
  (width, height) = each((390, 800), (800, 390), (1024, 768), (820, 1180))
  tab = open_on_touch_screen("/", width, height)
  tab.set_storage_full(true)
  mend_after(tab, 0s)
  tab.press("r")
  run_up_wrongly(tab)
  expect_buttons_clear(tab)
  tab.tap("Dig in")
  wait(500ms)
  expect figures(tab) == ["6", "1", "1"]
  tab.tap("Undo")
  expect figures(tab) == ["4", "0", "1"]
  tab.tap("Sound on")
  expect_buttons_clear(tab)
}

// A message stays put while the page or its wing scrolls.
test "with a mouse, a message is in view and off to one side of the pedal, on any screen" {
  set_time_limit(120s)
  (width, height) = each((320, 568), (390, 800), (568, 320), (768, 1024), (820, 1180), (1280, 640))
  tab = open_tab("/#ghost=understudy-c70Q")
  tab.resize(width, height)
  wait(500ms)
  (pedal, message) = (tab.bounding_box(css(".pedal")), tab.bounding_box(css(".toast")))
  expect message.x + message.width <= pedal.x or message.x >= pedal.x + pedal.width
  expect is_in_view(message, width, height)
  expect_buttons_clear(tab)
}

test "no pile of messages covers a run's buttons, on any screen and however it's scrolled" {
  set_time_limit(120s)
  (short, long) = each(
    (320, 568),
    random_phone(0),
    random_phone(1),
    random_phone(2),
    (540, 720),
    (768, 1024),
    (820, 1180),
    (640, 1280),
  )

  tab = open_on_touch_screen(challenge_named("WWWWWWWWWWWWWWWWWWWWWWWW"), short, long)
  tab.set_frame_rate(10)
  tab.set_storage_full(true)
  mend_after(tab, 0s)
  for key in ["r", "m", "left"] { tab.press(key) }
  for label in ["Keep this coat", "Keep this coat", "Copy this coat", "Copy my best"] {
    tab.press_in(label, "enter")
  }

  for (width, height) in [(short, long), (long, short)] {
    tab.resize(width, height)
    tab.press("r")
    wait(100ms)
    for _ in 0..12 {
      expect_buttons_clear(tab)
      expect is_in_view(tab.bounding_box(css(".toasts")), width, height)
      tab.scroll_by(css(if width > 1088 { ".wing.right" } else { "html" }), 0.0, 64.0)
      wait(100ms)
    }
  }

  expect notices(tab).size >= 4
}

test "on a larger screen, a message in the workshop is at the bottom right, clear of Leave" {
  set_time_limit(120s)
  (width, height) = each((820, 1180), (1280, 800))
  tab = open_on_touch_screen("/", width, height)
  tab.set_storage_full(true)
  for label in ["Sew a coat", "Slip it", "Hang it", "Copy its link"] { tab.tap(label) }
  wait(500ms)
  expect notices(tab) == ["Link copied. Whoever opens it can play this coat."]
  (across, down) = (F64(width) / 2.0, F64(height) / 2.0)
  message = tab.bounding_box(css(".toast"))
  expect is_inside(message, BoundingBox { x: across, y: down, width: across, height: down })
  expect not message.overlaps(tab.bounding_box(role(:button, "Leave")))
}
