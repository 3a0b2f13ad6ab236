// The words in which the claims about the report are stated. None of this runs.
part of report

spec fn is_on(crew: Text, calls: [Call]) -> Bool {
  any call in calls { call.crew.key == crew }
}

spec fn is_on_any(crew: Text, units: [UnitSheet]) -> Bool {
  any unit in units { is_on(crew, unit.calls()) }
}

// The person with this key has calls on two different units.
spec fn is_shared(crew: Text, units: [UnitSheet]) -> Bool {
  any at, unit in units { is_on(crew, unit.calls()) and is_on_any(crew, units[..at]) }
}

spec fn title_for(verdict: Verdict) -> Str {
  match verdict {
    :short => "SHORT TURNAROUNDS"
    :unknown => "UNDECIDED TURNAROUNDS"
    :enough => "SHARED CREW WITH ENOUGH REST"
  }
}
