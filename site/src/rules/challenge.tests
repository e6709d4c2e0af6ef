import ./tailor { tailors_tape }
import ./tape { Playback }

test "a finished run reads back from its text" (course: Course) {
  tape = tailors_tape(course.slipped_coat()) else panic("the Tailor mends every coat")
  challenge = Challenge { course, tape }
  expect Challenge.from_text(challenge.text()) == challenge
}

// If this fails, the skating has changed, and so have the links and ghosts that people have kept.
test "a link from the first version still mends its coat" {
  expect Challenge.from_text("understudy-c70Q1q30")?.course == Course.wardrobe(:understudy)
}

test "so does a link with a tick that's excused, and it wouldn't without the mark" {
  text = "pierrot-g50e37g115i27xi1i32q40o40Q1q30o100c60Q1q30o30a40Q1q30"
  expect Challenge.from_text(text)?.tape.ticks() == 665
  expect Challenge.from_text(text.replace("x", "")) is none
}

test "so does a link with an undo, in par, and it wouldn't without the undo" {
  text = "understudy-g70Q1q40u1q1o60q100c60Q1q30"
  sent = Challenge.from_text(text) else panic("it's accepted")
  expect sent.tape.ticks() == 363 and sent.tape.played_on(sent.course.slipped_coat()).shoves == 1
  expect Challenge.from_text(text.replace("u1", "")) is none
}

test "undos that no player could make do nothing, even billions on each tick for half an hour" {
  expect Challenge.from_text("understudy-u4294967295q179899c70Q1u1q30") is not none

  // This one comes while the wrong strip is still sliding.
  expect Challenge.from_text("understudy-g70Q1q29u1q1q11o60q100c60Q1q30") is none
}

test "a run that stops short, runs on or is for another coat is refused" {
  text = each("understudy-c70Q1q29", "understudy-c70Q1q31", "pierrot-c70Q1q30", "understudy-")
  expect Challenge.from_text(text) is none
}

test "a run of more than half an hour is refused" {
  expect Challenge.from_text("understudy-q179899c70Q1q30") is not none
  expect Challenge.from_text("understudy-q179900c70Q1q30") is none
}

test "a run of half an hour can be sent, and one that's a tick longer can't" {
  (text, can_send) = each(("q179899c70Q1q30", true), ("q179900c70Q1q30", false))
  course = Course.wardrobe(:understudy)
  var race = Race(course.slipped_coat())
  var playback = Playback(Tape.from_text(text) else panic("it's a tape"))
  for _ in 0..180_001 { race.step(playback.next()) }
  expect race.run.is_finished()
  link = Challenge.from_race(course, race)?.text()
  expect link == if can_send { some("understudy-{text}") } else { none }
}

test "any text at all can be read without a panic" (text: Text) {
  _ = Challenge.from_text(text)
  _ = Challenge.from_text("finale-{text}")
}

test "a saved run is refused for the right reason" {
  (inputs, flaw) = each(
    ("q179900c70Q1q30", Flaw.too_long),
    ("q4294967295q4294967295", Flaw.too_long),
    ("q900", Flaw.does_not_mend),
    ("c70Q1q29", Flaw.does_not_mend),
    ("c70Q1q31", Flaw.does_not_mend),
    ("", Flaw.does_not_mend),
    ("oops", Flaw.does_not_mend),
  )

  _ = Challenge.from_saved(:wardrobe(:understudy), inputs) catch found {
    expect found == flaw
    return
  }

  panic("it was accepted")
}

test "a saved run makes a link just when a friend's page would take that link" (
  course: Course,
  cut: u8,
  extra: Text,
) {
  his = (tailors_tape(course.slipped_coat()) else panic("the Tailor mends every coat")).text()
  for inputs in [his, "{his[..max(his.size - cut, 0)]}{extra}"] {
    link = some(Challenge.from_saved(course, inputs).text()) catch _ { none }
    if link is some(text) { expect Challenge.from_text(text) is not none }
    expect link == Challenge.from_text("{course.key()}-{inputs}")?.text()
  }
}
