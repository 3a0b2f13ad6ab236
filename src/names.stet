// The names of people, places and units, which different people type in different ways.
import unicode

// Two names mean the same thing if their keys are equal, however they were typed.
pub type Name { pub readonly typed: Text, pub readonly key: Text }

fn single_spaced(text: Str) -> Text {
  var spaced = ""
  for char in text.chars {
    spaced.push_char(if char.is_space() { ' ' } else { char })
  }

  spaced.words().list().join(" ")
}

// Keyboards and autocorrect have many ways to type these. Turkish pairs I with ı and İ with i, so
// case can only be ignored if all four are one letter.
fn plain_form(char: Char) -> Char {
  match char {
    '`' | '´' | '‘' | '’' | '‛' | '′' | 'ʹ' | 'ʻ' | 'ʼ' | '＇' => '\''
    '−' | '⁻' | '₋' | '⁓' => '-'
    'ı' => 'i'
    else => if unicode.category(char) == :dash_punctuation { '-' } else { char }
  }
}

fn is_invisible(char: Char) -> Bool {
  unicode.is_default_ignorable(char) or unicode.category(char) == :control
}

const dot_above = '\u{307}'

// Nobody would see why two names with one key differed, and the person would be checked as two.
fn key_of(typed: Str) -> Text {
  var key = "", previous: Char? = none, is_after_space = false
  for folded in unicode.name_key(typed).chars {
    char = plain_form(folded)
    if char == ' ' {
      is_after_space = true
    } else if not is_invisible(char) and not (previous == 'i' and char == dot_above) {
      // A space only counts between words: J. J. is J.J., but Li Nan isn't Lin An.
      if is_after_space
          and previous is some(last)
          and not unicode.is_punctuation_or_symbol(last)
          and not unicode.is_punctuation_or_symbol(char) {
        key.push(' ')
      }

      key.push_char(char)
      previous = char
      is_after_space = false
    }
  }

  unicode.nfc(key)
}

// Returns none for a blank name. Case, spacing, invisible characters and the style of an apostrophe
// or a dash don't count toward the key.
pub fn Name.parse(text: Str) -> Name? {
  typed = single_spaced(text)
  key = key_of(typed)
  if key.is_empty() { return none }
  Name { typed, key }
}

test "case, spacing and the way that an accent was typed don't make another name" {
  typed = each("Zoë Lee", " zoë  LEE ", "Zoe\u{308}\u{a0}Lee", "Zoë\tLee\n")
  expect Name.parse(typed)?.key == "zoë lee"
}

expect Name.parse(" Zoë  Lee")?.typed == "Zoë Lee"
expect Name.parse(" \u{a0}") is none
expect Name.parse("\u{200b}") is none

// A mark on another script's letter may be a vowel, or make another letter, as in й and が.
fn takes_accents(char: Char) -> Bool { unicode.script(char) is :latin | :greek }

// What's left of a key without its spaces, its punctuation and the accents on its Latin and Greek
// letters.
pub fn bare_key(key: Str) -> Text {
  var joined = ""
  for char in key.chars {
    if char != ' ' and not unicode.is_punctuation_or_symbol(char) { joined.push_char(char) }
  }

  var bare = "", drops_marks = false
  for char in unicode.nfd(joined).chars {
    is_mark = unicode.category(char) == :nonspacing_mark
    if not is_mark { drops_marks = takes_accents(char) }
    if not (is_mark and drops_marks) { bare.push_char(char) }
  }

  bare
}

// They're two people, but may be one whose name is spelled two ways.
pub spec fn look_alike(one: Name, other: Name) -> Bool {
  one.key != other.key and bare_key(one.key) == bare_key(other.key)
}
