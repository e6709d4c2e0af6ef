import ./named { name_for }
import ./sewn { Cut, Par, random_sewn, twin }
import ./tailor { tailors_tape }

fn both_links(sewn: Sewn, name: Name) -> List<Link> {
  tape = tailors_tape(sewn.coat) else panic("the Tailor mends every coat")
  [:coat(Named { sewn, name }), :ghost(Challenge { course: :sewn(sewn), tape }, name)]
}

test "either link reads back, with its name" (seed: u32, cut: Cut, slips: Par, typed: Text) {
  set_time_limit(120s)
  for link in both_links(random_sewn(cut, slips, seed), name_for(typed)) {
    expect Link.from_text(link.text()) == link
  }
}

test "either link is refused, wherever it's cut short" {
  set_time_limit(120s)
  for link in both_links(random_sewn(each(Cut.all), each(1, 4), 5), "Warm hands #1 <b>? 5% é") {
    text = link.text()
    for size in 1..text.size { expect Link.from_text(text[..size]) fails _ }
  }
}

// If this fails, the links that people have already sent no longer open.
test "links are written as they always were" {
  sent = Challenge.from_saved(:sewn(twin), "c70Q1q30")
  links: List<Link> = [:coat(Named { sewn: twin, name: "Twin" }), :ghost(sent, "Twin")]
  expect links.map(link => link.text()) == [
    "coat=VHdpbg.gggCCCCgggCCCCggg1gCgCCgCggCCCCgggg",
    "ghost=VHdpbg.sewngggCCCCgggCCCCggg1gCgCCgCggCCCCgggg-c70Q1q30",
  ]
}

test "a link is refused if its name is missing, blank, too long, or not for a sewn coat" {
  name = each("", "IA", "_w", "!", codec.base64_url("a".repeat(25)))
  expect Link.from_text("coat={name}.{twin.text()}") fails :coat
  expect Link.from_text("ghost={name}.sewn{twin.text()}-c70Q1q30") fails :ghost
  expect Link.from_text("ghost=sewn{twin.text()}-c70Q1q30") fails :ghost
  expect Link.from_text("ghost=VHdpbg.understudy-c70Q1q30") fails :ghost
}

test "a text that's no link is ignored" { expect Link.from_text(each("", "top", "coats")) is none }

test "any text at all can be read as a link without a panic" (text: Text) {
  for marker in ["coat=", "ghost=", "coat=VHdpbg.", "ghost=VHdpbg.sewn"] {
    _ = Link.from_text("{marker}{text}") catch _ { none }
  }
}
