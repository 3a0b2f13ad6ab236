import zone { Zone }
import ./travel { Travel }

fn sheet(rows: Str) -> Sheet {
  Sheet.parse("crew,location,call,wrap\n{rows}", Moment.epoch(), Zone.new_utc())
}

const evening = "Ann,Studio,2027-01-07 12:00,2027-01-07 22:00"
const dawn = "ann,Studio,2027-01-08 06:00,2027-01-08 12:00"
const noon = "ann,Studio,2027-01-08 12:00,2027-01-08 18:00"

// The main unit is always fresh, and wraps Ann in the evening.
fn merged_with(standing: Standing) -> Merged {
  main = UnitSheet { name: "Main", standing: :fresh(sheet(evening)) }
  second = UnitSheet { name: "Second", standing }
  merge([main, second], RestRules { minimum_rest: 600, travel: Travel.new() })
}

fn Merged.checks(self) -> List<Text> {
  @turnarounds.map(
    it => "{it.last.unit} {it.next.unit} {it.verdict.name} {it.rests_on_stale_times}"
  )
}

test "a fresh sheet is checked with no mark, and is nothing to chase unless it's short" {
  merged = merged_with(:fresh(sheet(noon)))
  expect merged.checks() == ["Main Second enough false"]
  expect not merged.needs_attention()
  expect merged_with(:fresh(sheet(dawn))).needs_attention()
}

test "a stale sheet is still checked, and the check is marked whatever it finds" {
  (rows, check) = each((dawn, "Main Second short true"), (noon, "Main Second enough true"))
  merged = merged_with(Standing.after_failure(:timed_out, :found(sheet(rows))))
  expect merged.units[1].standing == :stale(sheet(rows), "the builder timed out")
  expect merged.checks() == [check]
  expect merged.needs_attention()
}

test "a unit with nothing to fall back on stays in the merge, with no calls" {
  previous = each(Previous.never_built, Previous.unreadable("torn"))
  merged = merged_with(Standing.after_failure(:killed(11), previous))
  expect merged.units[1].standing is :no_sheet(reason, _)
    and reason == "the builder was killed by signal 11"
  expect merged.checks().is_empty() and merged.needs_attention()
}

test "a skipped unit's sheet is checked with no mark, and is nothing to chase" {
  (rows, check) = each((dawn, "Main Second short false"), (noon, "Main Second enough false"))
  merged = merged_with(Standing.when_skipped(:found(sheet(rows)), none))
  expect merged.units[1].standing == :skipped(sheet(rows))
  expect merged.checks() == [check]
  expect merged.needs_attention() == (rows == dawn)
}

test "a skipped unit whose last rebuild failed is still stale" {
  merged = merged_with(Standing.when_skipped(:found(sheet(noon)), "it hung"))
  expect merged.units[1].standing == :stale(sheet(noon), "it hung, not rebuilt")
  expect merged.checks() == ["Main Second enough true"] and merged.needs_attention()
}

test "a skipped unit with no sheet that can be read is something to chase" {
  previous = each(Previous.never_built, Previous.unreadable("torn"))
  merged = merged_with(Standing.when_skipped(previous, each(none, "it hung")))
  expect merged.units[1].standing is :no_sheet(reason, _) and reason == "it was skipped"
  expect merged.needs_attention()
}
