// Reading the records from the text that they were saved as, which may have been damaged.
import json
import ./challenge { Challenge }
import ./records { Record, Records }

// All the records, or none if any part of the text can't be read.
pub fn read_whole(text: Str) -> Records? {
  // Damage can leave good JSON that has its records in a field that nothing reads.
  whole = try json.try_decode<Records>(text)
  if readable_records(text).size > whole.count() { none } else { whole }
}

// Every record that can be read, whatever has become of the text round it. One is found by its own
// braces and name alone, so that a quote or a brace that's astray elsewhere can't hide it.
pub fn readable_records(text: Str) -> Map<Text, Record> {
  var by_course = Map<Text, Record>(), openings = List<Int>()
  for at, byte in text.bytes {
    if byte == '{' { openings.push(at) }
    if byte != '}' { continue }
    start = openings.pop() else continue
    key = name_at_end(text[..start]) else continue
    record = json.try_decode<Record>(text[start..=at]) else continue

    // A damaged name may be that of another coat, whose own record is the one that mends it.
    if by_course.get(key) is some(first) and Challenge.from_text("{key}-{first.tape}") is not none {
      continue
    }

    by_course[key] = record
  }

  by_course
}

// The name in a text that ends as `"name":` does.
fn name_at_end(text: Str) -> Str? {
  quoted = (try text.trim_end().strip_suffix(":")).trim_end()
  (try quoted.strip_suffix("\"")).cut_last('"').1
}
