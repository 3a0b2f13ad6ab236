// The times at which people really wrapped, which the office keeps in wraps.csv.
import ./names { Name }
import ./production { Production }
import ./rows { Refusal, Row, read_rows, without_blank_rows }

// `unit` is the name as the settings have it. With no `crew`, the wrap is everyone's.
pub data RealWrap { unit: Text, planned: Moment, actual: Moment, crew: Name? }

pub type Reading = valid(RealWrap) | invalid(problem: Text)
pub data WrapRow { line: Int, reading: Reading }

fn read_wrap(row: Row, production: Production) -> RealWrap {
  name = row.name("unit")
  unit = production.units.first_where(unit => unit.name.key == name.key)
    else fail Refusal { problem: "there's no unit called {name.typed}" }
  RealWrap {
    unit: unit.name.typed,
    planned: row.wrap_time("planned", production.time_zone),
    actual: row.wrap_time("actual", production.time_zone),
    crew: Name.parse(row.cell("crew")),
  }
}

fn read_row(row: Row, production: Production) -> WrapRow {
  line = row.reader.line
  wrap = read_wrap(row, production) catch e {
    return WrapRow { line, reading: :invalid(e.problem) }
  }

  WrapRow { line, reading: :valid(wrap) }
}

// Unlike a sheet, the file isn't spoiled by a bad value, since the report lists that row.
pub fn parse(text: Str, production: Production) -> List<WrapRow> {
  read_rows(
    without_blank_rows(text),
    ["unit", "planned", "actual"],
    ["crew"],
    row => read_row(row, production),
  )
}
