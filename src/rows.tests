import zone { Zone }
import ./builder { build_sheet }
import ./sheets { Sheet }

// How one letter of a heading is typed, and what comes before it.
type Filler = nothing | space | hyphen | underscore | hard_space | en_dash | line_break
data Stroke { filler: Filler, is_capital: Bool }

table typed(filler: Filler) -> Str {
  :nothing    => ""
  :space      => " "
  :hyphen     => "-"
  :underscore => "_"
  :hard_space => "\u{a0}"
  :en_dash    => "–"
  :line_break => "\n"
}

fn retyped(column: Str, strokes: [Stroke]) -> Text {
  var heading = ""
  for at, letter in column.replace("_", "").char_list() {
    stroke = strokes.get(at) else Stroke { filler: :nothing, is_capital: false }
    heading.add(typed(stroke.filler))
    heading.add(if stroke.is_capital { "{letter}".upper_ascii() } else { "{letter}" })
  }

  "\"{heading}\""
}

table File | header: Str                             | row: Str {
  schedule | "day,location,start,end,crew"           | "13,Quarry,2027-01-07 08:00,2027-01-07 19:00,Ann"
  sheet    | "crew,location,call,wrap,wrap_location" | "Ann,Quarry,2027-01-07 08:00,2027-01-07 19:00,Studio"
}

// The calls that the file gives with this header. Any column that's added is left blank.
fn File.calls(self, header: Str, added: [Str] = []) -> List<sheets.Call> {
  text = "{header}{added.map(heading => ",{heading}").join("")}\n{@row}{",".repeat(added.size)}"
  Sheet.parse(
    if self is :schedule { build_sheet(text) } else { text },
    Moment.epoch(),
    Zone.new_utc(),
  ).calls
}

test "a file gives the same calls however a heading is typed" (strokes: List<Stroke>) {
  file = each(File.all)
  header = file.header.split(',').map(column => retyped(column, strokes)).join(",")
  expect file.calls(header) == file.calls(file.header)
}

test "a second heading for a column that's used makes the file invalid" (strokes: List<Stroke>) {
  file = each(File.all)
  for column in file.header.split(',') {
    expect file.calls(file.header, [retyped(column, strokes)]) fails Unreadable { .. }
  }
}

test "headings that are alike, or blank, do no harm if their columns aren't used" {
  file = each(File.all)
  unused = ["Scene No", "scene_no", "", "", "-", "_", "Wrap Locations", "wrap.location"]
  expect file.calls(file.header, unused) == file.calls(file.header)
}

expect File.schedule.calls(File.schedule.header, ["wrap_location", "Wrap Location"]).size == 1
