// Other modules' tests use this too.
pub fn named(text: Str) -> Name { Name.parse(text) else panic("a blank name") }

fn key(text: Str) -> Text? { Name.parse(text)?.key }

fn chars_with(property: Str) -> List<Char> {
  ranges = unicode.property_ranges(property) else panic("that's a Unicode property")
  var chars = List<Char>()
  for at in 0..ranges.size by 2 {
    for code in ranges[at]..=ranges[at + 1] {
      chars.push(Char.of(u32(code)) else panic("that's a character"))
    }
  }

  chars
}

test "every letter in Unicode matches its own capital and small forms" {
  for char in chars_with("Cased") {
    name = "x{char}x"
    expect (name, key(unicode.upper(name)), key(unicode.lower(name)))
      == (name, key(name), key(name))
  }
}

test "every dash, space and invisible character in Unicode is matched as one" {
  (property, plain) =
    each(("Dash", "a-b"), ("White_Space", "a b"), ("Default_Ignorable_Code_Point", "ab"))
  for char in chars_with(property) { expect (char, key("a{char}b")) == (char, key(plain)) }
}

table Part   | ways: Str {
  dotted_i   | "i|I|ı|İ|I\u{307}"
  plain_e    | "e|E"
  accented_e | "ë|Ë|e\u{308}|E\u{200d}\u{308}"
  digit      | "1"
  next_word  | " n|  N|\u{a0}n|\t\u{200b} n"
  apostrophe | "'|’|‘|‛|´|`|′|ʼ|ʻ|ʹ|＇|' | ’ "
  dash       | "-|–|−| - | — |- "
  full_stop  | ".|. | ."
  same_word  | "n|N"
}

// One part of a name, with a choice of how to type it and of what's pasted in after it.
data Typed { part: Part, way: u8, extra: u8 }

fn spelled(name: [Typed]) -> Text {
  extras = ["", "", "\u{200e}", "\u{ad}", "\u{7f}"]
  pieces = name.map(typed => {
    ways = typed.part.ways.split('|').list()
    "{ways[Int(typed.way) % ways.size]}{extras[Int(typed.extra) % extras.size]}"
  })

  "x{pieces.join("")}"
}

test "a name is the same however it's typed" (name: List<Typed>) {
  plain = name.map(typed => Typed { part: typed.part, way: 0, extra: 0 })
  expect key(spelled(name)) == key(spelled(plain))
}

test "changing a letter, an accent, a mark or where a word ends makes another name" {
  ending = each("", "a", "1")
  keys = Part.all.map(part => key("{spelled([Typed { part, way: 0, extra: 0 }])}{ending}"))
  expect Set.of(keys + [key("x{ending}")]).size == Part.all.size + 1
  expect key("Li Nan") != key("Lin An") and key("Stage 1 2") != key("Stage 12")
}

fn bare(text: Str) -> Text { bare_key(named(text).key) }

test "names look alike without spaces, punctuation, and accents on Latin or Greek letters" {
  (one, other) = each(
    ("Zoë Ng", "ZOE NG"),
    ("Al De Souza", "Al de-Souza"),
    ("Li Nan", "Lin An"),
    ("Pat O´Neil", "Pat ONeil"),
    ("J.J. Lee", "JJ Lee*"),
    ("Lee, Ann", "Lee Ann"),
    ("Nguyễn Thị", "Nguyen Thi"),
    ("Çağrı Şahin", "CAGRI SAHIN"),
    ("Νίκος", "ΝΙΚΟΣ"),
    ("Zoë Йорк", "Zoe Йорк"),
    ("山田 太郎", "山田・太郎"),
  )
  expect key(one) != key(other) and bare(one) == bare(other)
}

test "names with any other difference don't look alike" {
  (one, other) = each(
    ("Søren", "Soren"),
    ("Łukasz", "Lukasz"),
    ("Müller", "Mueller"),
    ("Ann Lee", "Anne Lee"),
    ("Ann Lee", "Lee, Ann"),
    ("Ann Lee", "Ann Lee (focus)"),
    ("Driver 1", "Driver 2"),
    ("Zoe Йорк", "Zoe Иорк"),
    ("かとう", "がとう"),
    ("कमल", "कुमल"),
    ("สดา", "สุดา"),
  )
  expect bare(one) != bare(other)
}

test "every accented Latin or Greek letter in Unicode looks like its plain one" {
  iota_subscript = "\u{345}"  // Its capital is the letter Ι, and so it's matched as one.
  for char in chars_with(each("Latin", "Greek")) {
    parts = unicode.nfd("{char}")
    if unicode.is_letter(char) and not parts.contains(iota_subscript) {
      expect (char, bare("x{char}x")) == (char, bare("x{parts.char_list()[0]}x"))
    }
  }
}

test "no punctuation in Unicode keeps two names from looking alike" {
  for char in chars_with("P") { expect (char, bare("a{char}b")) == (char, bare("ab")) }
}
