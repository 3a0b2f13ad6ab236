// The times at which people really wrapped, which the office keeps in wraps.csv.
import ./names { Name }
import ./production { Production }
import ./rows { Refusal, Row, is_blank, read_rows, without_blank_rows }

// `unit` is the name as the settings have it. With no `crew`, the wrap is everyone's.
pub data RealWrap { unit: Text, planned: Moment, actual: Moment, crew: Name? }

pub type Reading = valid(RealWrap) | invalid(problem: Text)
pub data WrapRow { line: Int, reading: Reading }

const required_columns: [Str; 3] = ["unit", "planned", "actual"]

// Such a value may be a person's name, and without it their wrap would be everyone's.
fn refuse_other_values(row: Row) {
  heading = row.heading_outside(required_columns) else return
  column = if is_blank(heading) { "a blank heading" } else { "\"{heading}\"" }
  fail Refusal {
    problem: "there's a value under {column}: add a crew column, and put any names in that",
  }
}

fn read_wrap(row: Row, production: Production) -> RealWrap {
  name = row.name("unit")
  at = production.position_of(name)
    else fail Refusal { problem: "there's no unit called {name.typed}" }
  RealWrap {
    unit: production.units[at].name.typed,
    planned: row.wrap_time("planned", production.time_zone),
    actual: row.wrap_time("actual", production.time_zone),
    crew: Name.parse(row.cell("crew")),
  }
}

fn read_row(row: Row, production: Production) -> WrapRow {
  if not row.has("crew") { refuse_other_values(row) }

  line = row.reader.line
  wrap = read_wrap(row, production) catch e {
    return WrapRow { line, reading: :invalid(e.problem) }
  }

  WrapRow { line, reading: :valid(wrap) }
}

// Unlike a sheet, the file isn't spoiled by a bad value, since the report lists that row.
pub fn parse(text: Str, production: Production) -> List<WrapRow> {
  read_rows(without_blank_rows(text), required_columns, ["crew"], row => read_row(row, production))
}
