// Ways to play the page and to read it back, for the page tests.
import json
import test_tabs { BoundingBox, BrowserTab, css, open_blank_tab, open_tab, wait }
import ./rules/cloth { Color }
import ./rules/link { Link }
import ./rules/named { Name, Named }
import ./rules/rail { Tag }
import ./rules/records { Feats, Record, Records }
import ./rules/sewn { Sewn, random_sewn }
import ./rules/vector { Vector }

pub fn open_with_records(stored: Str) -> BrowserTab {
  tab = open_blank_tab()
  tab.store(:local, "harlequin.records", stored)
  tab.visit("/")
  tab
}

pub fn open_on_touch_screen(address: Str, width: Int, height: Int) -> BrowserTab {
  tab = open_blank_tab()
  tab.add_touch_screen()
  tab.resize(width, height)
  tab.visit(address)
  tab
}

pub fn address_of(sewn: Sewn, name: Name) -> Text { "/#{Link.coat(Named { sewn, name }).text()}" }

// The link that's been copied, as an address on this site.
pub fn copied_address(tab: BrowserTab) -> Text {
  "/#{(tab.copied() else "").cut('#').1 else panic("a link was copied")}"
}

// Opens the link that this tab has copied, in a browser that has nothing saved.
pub fn open_as_friend(tab: BrowserTab) -> BrowserTab {
  open_tab(copied_address(tab), browser: "friend")
}

pub fn storage_key_of(sewn: Sewn) -> Text { "harlequin.coat.sewn{sewn.text()}" }

pub fn store_coat(tab: BrowserTab, sewn: Sewn, name: Name, place: u32, is_heard: Bool = true) {
  tab.store(:local, storage_key_of(sewn), json.encode(Tag { name, place }), is_heard: is_heard)
}

pub fn numbered_coat(number: u32) -> Sewn { random_sewn(:medium, 2, number) }

// The wardrobe has "Coat 1", "Coat 2" and so on, whose bests are of 1.00, 2.00 and so on.
pub fn open_with_coats(count: u32) -> BrowserTab {
  tab = open_blank_tab()
  var records = Records()
  for number in 1..=count {
    store_coat(tab, numbered_coat(number), "Coat {number}", number)
    run = Record {
      ticks: number * 100,
      tape: "q1",
      feats: Feats { made_par: true, beat_tailor: true },
    }

    records.enter(:sewn(numbered_coat(number)), run, 20_878, [])
  }

  tab.store(:local, "harlequin.records", json.encode(records))
  tab.visit("/")
  tab
}

// What each sewn hanger says, as in "My coat 1 slip".
pub fn sewn_hangers(tab: BrowserTab) -> List<Text> { tab.texts(css(".sewn-hanger .hanger")) }

pub fn numbered_hangers(numbers: [Int]) -> List<Text> {
  numbers.map(number => "Coat {number} ★★★ {number}.00")
}

pub fn hanger_of(sewn: Sewn) -> Text { css("#coat-sewn{sewn.text()}") }

pub fn confirm_take_down(tab: BrowserTab) { tab.click(css(".confirm button", text: "Take down")) }

pub fn title(tab: BrowserTab) -> Text {
  [only] = tab.texts(css(".scoreboard h2")) else panic("the scoreboard has one title")
  only
}

pub fn rivals(tab: BrowserTab) -> List<Text> { tab.texts(css(".choices button")) }

// The ghost's time, and how its coat is getting on.
pub fn ghost_progress(tab: BrowserTab) -> List<Text> { tab.texts(css(".ghost-progress p > *")) }

pub fn coat_letters(tab: BrowserTab) -> Text { letters_of(tab, "#stage .diamonds > .diamond") }

pub fn easel_letters(tab: BrowserTab) -> Text {
  letters_of(tab, ".easel > [role=button]", inner: " > g")
}

pub fn start_letters(tab: BrowserTab) -> Text { letters_of(tab, ".start .diamonds > .diamond") }

// The small picture that has this label.
pub fn swatch_letters(tab: BrowserTab, label: Str) -> Text {
  letters_of(tab, `.swatch[aria-label="` + label + `"] > path`, attribute: "class")
}

// The colors of some diamonds as their letters, in reading order.
fn letters_of(
  tab: BrowserTab,
  places: Str,
  inner: Str = "",
  attribute: Str = "data-color",
) -> Text {
  var letters = ""
  for place in 1..=tab.count(css(places)) {
    name = tab.attribute(css("{places}:nth-child({place}){inner}"), attribute) else ""
    color = Color.from_name(name) else panic("a diamond has a color")
    letters.add("{Char(color.letter)}")
  }

  letters
}

pub fn button_place(tab: BrowserTab) -> Text { tab.attribute(css("#player"), "transform") else "" }

// The points in a path or a transform.
pub fn points(tab: BrowserTab, selector: Str, attribute: Str) -> List<Vector> {
  text = tab.attribute(css(selector), attribute) else panic("it's drawn")
  spaced = text.replace("(", " ").replace(")", " ")
  numbers = spaced.words().list().filter_map(word => word.to_float())
  List.filled_by(numbers.size / 2, at => Vector { x: numbers[2 * at], y: numbers[2 * at + 1] })
}

pub fn is_inside(box: BoundingBox, frame: BoundingBox) -> Bool {
  box.x >= frame.x
    and box.y >= frame.y
    and box.x + box.width <= frame.x + frame.width
    and box.y + box.height <= frame.y + frame.height
}

// Whether the whole box is in a window of this size.
pub fn is_in_view(box: BoundingBox, width: Int, height: Int) -> Bool {
  is_inside(box, BoundingBox { x: 0.0, y: 0.0, width: F64(width), height: F64(height) })
}

pub fn hold(tab: BrowserTab, keys: [Str], time: Duration) {
  for key in keys { tab.key_down(key) }
  wait(time)
  for key in keys { tab.key_up(key) }
}

// The first coat as it starts and once it's mended. Its slipped strip runs down and to the right
// from under the button.
pub const slipped = "gCg" + "CCgC" + "ggC" + "CCCg" + "ggg"
pub const mended = "ggg" + "CCCC" + "ggg" + "CCCC" + "ggg"

pub fn run_up(tab: BrowserTab) { hold(tab, ["down", "right"], 700ms) }

pub fn dig_in(tab: BrowserTab) {
  tab.press("space")
  wait(500ms)
}

// This runs up the strip that crosses the slipped one, and shoving that leaves 6 astray.
pub fn run_up_wrongly(tab: BrowserTab) { hold(tab, ["down", "left"], 700ms) }

pub fn shove_wrongly(tab: BrowserTab) {
  run_up_wrongly(tab)
  dig_in(tab)
}

// The stopwatch, in seconds.
pub fn clock(tab: BrowserTab) -> F64 {
  tab.texts(css(".clock"))[0].to_float() else panic("the clock shows less than a minute")
}

// The diamonds astray, the shoves and the par.
pub fn figures(tab: BrowserTab) -> List<Text> { tab.texts(css(".scoreboard dd")) }

// What each toast says, without the × that dismisses it.
pub fn notices(tab: BrowserTab) -> List<Text> {
  tab.texts(css(".toast")).map(text => text.replace(" ×", ""))
}

// Mends the first coat in about a second, after standing still with the clock running.
pub fn mend_after(tab: BrowserTab, delay: Duration) {
  tab.press("up")
  wait(delay)
  run_up(tab)
  dig_in(tab)
  wait(1s)
}

// Plays a tape that has only the eight headings of the keyboard, with a frame for each tick. It has
// to start by steering, as a run does.
pub fn play(tab: BrowserTab, tape: Str) {
  tab.set_frame_rate(100)
  var at = 0
  while at < tape.size {
    end = tape.bytes.skip(at + 1, digits)
    ticks = tape[at + 1..end].to_int() else panic("each letter has a count")
    hold(tab, keys_for(tape[at]).words().list(), 10ms * ticks)
    at = end
  }

  wait(100ms)
}

const digits = ascii_set("0123456789")

table keys_for(letter: u8) -> Str {
  'a'  => "right"
  'c'  => "right down"
  'e'  => "down"
  'g'  => "left down"
  'i'  => "left"
  'k'  => "left up"
  'm'  => "up"
  'o'  => "right up"
  'q'  => ""
  'Q'  => "space"
  else => panic("the keyboard can't steer that way")
}
