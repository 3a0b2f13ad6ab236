// The names of people, places and units, which different people type in different ways.
import unicode

// Two names mean the same thing if their keys are equal, however they were typed.
pub type Name { pub readonly typed: Text, pub readonly key: Text }

// Returns none for a blank name. Case and spacing don't count toward the key.
pub fn Name.parse(text: Str) -> Name? {
  var spaced = ""
  for char in text.chars {
    spaced.push_char(if char.is_space() { ' ' } else { char })
  }

  typed = spaced.words().list().join(" ")
  if typed.is_empty() { return none }
  Name { typed, key: unicode.name_key(typed) }
}

test "case, spacing and the way that an accent was typed don't make another name" {
  typed = each("Zoë Lee", " zoë  LEE ", "Zoe\u{308}\u{a0}Lee", "Zoë\tLee\n")
  expect Name.parse(typed)?.key == "zoë lee"
}

expect Name.parse(" Zoë  Lee")?.typed == "Zoë Lee"
expect Name.parse(" \u{a0}") is none
