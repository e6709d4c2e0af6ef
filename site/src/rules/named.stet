// What a sewn coat is called. One coat can go by many names.
import unicode
import ./sewn { Sewn }

const longest_name = 24

pub type Name = Text where it.char_count() <= longest_name and not unicode.trim(it).is_empty()

pub const default_name: Name = "My coat"

pub data Named { sewn: Sewn, name: Name }

// As much of a text as a name has room for.
pub fn shortened(typed: Str) -> Text {
  var kept = ""
  for char in typed.chars {
    if kept.char_count() == longest_name { break }
    kept.push_char(char)
  }

  kept
}

pub fn name_for(typed: Str) -> Name { Name.of(shortened(typed)) else default_name }

test name_for {
  ""                          => "My coat"
  " \t\u{a0}\u{3000}"         => "My coat"
  " Two  gaps "               => " Two  gaps "
  "abcdefghijklmnopqrstuvwx"  => "abcdefghijklmnopqrstuvwx"
  "abcdefghijklmnopqrstuvwxy" => "abcdefghijklmnopqrstuvwx"
}

expect name_for("🎭".repeat(25)) == "🎭".repeat(24)
