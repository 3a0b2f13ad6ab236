// The names of people, places and units, which different people type in different ways.
import unicode

// Two names mean the same thing if their keys are equal, however they were typed.
pub type Name { pub readonly typed: Text, pub readonly key: Text }

fn single_spaced(text: Str) -> Text {
  var spaced = ""
  for char in text.chars {
    spaced.push_char(if char.is_space() { ' ' } else { char })
  }

  spaced.words().list().join(" ")
}

// Undoes what pasting and autocorrect do to a name. Nobody could see why two such names differed,
// and the person would be checked as two people.
fn plainly_typed(name: Str) -> Text {
  if name.bytes.is_ascii() { return name }

  var plain = ""
  for char in name.chars {
    match char {
      '\u{2018}' | '\u{2019}' | '\u{2bc}' => plain.push('\'')
      '\u{2010}'..='\u{2014}' => plain.push('-')
      else => if not unicode.is_default_ignorable(char) { plain.push_char(char) }
    }
  }

  single_spaced(plain)
}

// Returns none for a blank name. Case, spacing, invisible characters and the style of an apostrophe
// or a dash don't count toward the key.
pub fn Name.parse(text: Str) -> Name? {
  typed = single_spaced(text)
  key = unicode.name_key(plainly_typed(typed))
  if key.is_empty() { return none }
  Name { typed, key }
}

test "case, spacing and the way that an accent was typed don't make another name" {
  typed = each("Zoë Lee", " zoë  LEE ", "Zoe\u{308}\u{a0}Lee", "Zoë\tLee\n")
  expect Name.parse(typed)?.key == "zoë lee"
}

expect Name.parse(" Zoë  Lee")?.typed == "Zoë Lee"
expect Name.parse(" \u{a0}") is none
expect Name.parse("\u{200b}") is none
