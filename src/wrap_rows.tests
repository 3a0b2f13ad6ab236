import ./rows { Unreadable }

const settings = `
  {"time_zone": "Europe/London", "minimum_rest_minutes": 660,
   "units": [{"name": "Main", "schedule": "main.csv"}]}
  `

const header = "unit,planned,actual,crew\n"
const good = "Main,2027-01-07 19:00,2027-01-07 21:30,"

fn rows_in(text: Str) -> List<WrapRow> { parse(text, Production.parse(settings, "film")) }

fn WrapRow.described(self) -> Text {
  match @reading {
    :valid(wrap) => "{@line} {wrap.unit} {wrap.planned} {wrap.actual} {wrap.crew?.key else "all"}"
    :invalid(problem) => "{@line} {problem}"
  }
}

test "headings, names and wrap times are read as on a sheet" {
  listed = rows_in("""
    Actual, UNIT ,Note,Plan-ned,Crew
    2027-07-07 21:30 ,main,rain,2027-07-07 19:00,
    2027-10-31 01:40, MAIN ,,2027-10-31 01:10,"LEE,  Ann"
    """)
  expect listed.map(row => row.described()) == [
    "2 Main 2027-07-07T18:00:00.000Z 2027-07-07T20:30:00.000Z all",
    "3 Main 2027-10-31T01:10:00.000Z 2027-10-31T01:40:00.000Z lee,ann",
  ]
}

test "the crew column is optional" {
  expect rows_in("unit,planned,actual\nMain,2027-01-07 19:00,2027-01-07 21:30")
    == rows_in("{header}{good}")
}

// A column that the office has added. Its heading may be anything that isn't one of ours.
type Heading = blank | crew_name | like_crew | other(Text)
type Cell = empty | spaces | name | other(Text)
data Column { heading: Heading, cells: [Cell; 2], is_first: Bool }
type Columns = List<Column> where it.size <= 3

fn quoted(text: Str) -> Text { "\"{text.replace("\"", "\"\"")}\"" }

fn Column.title(self, at: Int) -> Text {
  match @heading {
    :blank => ""
    :crew_name => "Crew Name {at}"
    :like_crew => "CREW{at}"
    :other(text) => "{at}{text}#"
  }
}

fn Cell.text(self) -> Text {
  match self {
    :empty => ""
    :spaces => " \u{a0}\t"
    :name => "Cy Marsh"
    :other(text) => "{text.replace("\n", "").replace("\r", "")}?"
  }
}

// Adds the columns to a header and two rows.
fn widened(take lines: List<Text>, columns: [Column]) -> Text {
  for at, column in columns {
    added = [column.title(at), column.cells[0].text(), column.cells[1].text()]
    for number, cell in added {
      line = lines[number]
      lines[number] = if column.is_first {
        "{quoted(cell)},{line}"
      } else {
        "{line},{quoted(cell)}"
      }
    }
  }

  lines.join("\n")
}

fn readings_in(text: Str) -> List<Reading> { rows_in(text).map(row => row.reading) }

test "with no crew column, nothing that's typed in a row is passed over" (columns: Columns) {
  lines: List<Text> = ["unit,planned,actual", good.trim_suffix(","), good.trim_suffix(",")]
  filled = List
    .filled_by(columns.size, at => at)
    .filter(at => columns[at].cells.any(cell => cell is :name | :other(_)))
  readings = readings_in(widened(lines, columns)) catch Unreadable(e) {
    expect e.reason.contains("crew column")
    expect filled.any(at => {
      title = columns[at].title(at)
      e.reason.contains(if title.is_empty() { "blank heading" } else { title })
    })

    return
  }

  expect filled.is_empty() and readings == readings_in(lines.join("\n"))
}

test "with a crew column, other columns make no difference" (columns: Columns) {
  lines: List<Text> = ["unit,planned,actual,C-rew", good, "{good}Ann"]
  expect readings_in(widened(lines, columns)) == readings_in(lines.join("\n"))
}

table BadRow | text: Str                                   | problem: Str {
  no_unit    | ",2027-01-07 19:00,2027-01-07 21:30,"       | "unit is blank"
  only_crew  | ",,,Ann"                                    | "unit is blank"
  other_unit | "Aerial,2027-01-07 19:00,2027-01-07 21:30," | "there's no unit called Aerial"
  no_planned | "Main,,2027-01-07 21:30,"                   | "planned isn't like 2027-01-08 06:30"
  in_words   | "Main,2027-01-07 19:00,late,"               | "actual isn't like 2027-01-08 06:30"
  skipped    | "Main,2027-03-28 00:30,2027-03-28 01:30,"   | "actual is at a time that the clocks skip"
}

test "a bad value spoils only its own row" {
  bad = each(BadRow.all)
  listed = rows_in("{header}{good}\n{bad.text}\n{good}\n")
  expect listed.map(row => row.reading is :valid(_)) == [true, false, true]
  expect listed[1].described() == "3 {bad.problem}"
}

test "a blank row is skipped however it's typed, and still counts toward the line numbers" {
  blank = each("", "  ", ",", ",,,", ",,,,,,", " ,\t,\u{a0},", `"",""`, "\"\n\",")
  ending = each("\n", "\r\n")
  text = "\u{feff}{blank}\n{header}{blank}\n{good}\n{blank}".replace("\n", ending)
  expect rows_in(text).map(row => row.line) == [4 + 2 * blank.count("\n")]
}

test "a file that isn't CSV with those columns can't be read" {
  text = each(
    "",
    "unit,actual\nMain,2027-01-07 21:30\n",
    "unit,planned,actual,crew,Cr ew\n",
    "{header}Main,2027-01-07 19:00,2027-01-07 21:30\n",
    "{header}{good}Lee, Ann\n",
    "{header}{good}\"Ann\n",
  )
  expect rows_in(text) fails Unreadable { .. }
}

test "a damaged file is read or refused, without a panic" (position: u16, new_byte: u8?) {
  var input = copy "{header}\"\n\",,\r\n{good}\"Ann\"\n,\n".bytes
  index = Int(position) % input.size
  if new_byte is some(byte) { input[index] = byte } else { input.truncate(index) }
  _ = rows_in(input.utf8_lossy()) catch _ {}
}
