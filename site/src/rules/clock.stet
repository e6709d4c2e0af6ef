import ./skater { ticks_a_second }

// A count of ticks as a stopwatch shows it, such as "7.05" or "1:02.30".
pub fn stopwatch(ticks: Int) -> Text {
  seconds = ticks / ticks_a_second
  hundredths = (ticks % ticks_a_second * 100 / ticks_a_second).zero_pad(2)
  if seconds < 60 { return "{seconds}.{hundredths}" }
  "{seconds / 60}:{(seconds % 60).zero_pad(2)}.{hundredths}"
}

expect stopwatch(0) == "0.00"
expect stopwatch(5_999) == "59.99"
expect stopwatch(6_205) == "1:02.05"
