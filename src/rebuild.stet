// Runs the units' sheet builders at once, each as a child process with its own time limit.
import children { Children }
import exec
import system
import zone { Zone }
import ./production { Production }
import ./sheets { Sheet }

// How much of the end of a builder's standard error is kept for the log.
const kept_error_bytes = 1000

// Why a rebuild gave no sheet.
pub type Failure =
  | exited(Int)
  | killed(Int)
  | timed_out
  | too_large
  | left_processes
  | not_run(Text)
  | bad_sheet(Text)

pub fn Failure.reason(self) -> Text {
  match self {
    :exited(code) => "the builder exited with code {code}"
    :killed(signal) => "the builder was killed by signal {signal}"
    :timed_out => "the builder timed out"
    :too_large => "the builder printed more than max_sheet_bytes"
    :left_processes => "the builder exited while a process that it started was still running"
    :not_run(why) => "the builder couldn't be run: {why}"
    :bad_sheet(why) => "the builder didn't print a valid sheet: {why}"
  }
}

// A failure has no place for the builder's output, so no part of that can be merged.
pub type Outcome = built(Sheet) | failed(Failure)

// `errors` is the end of what the builder wrote to standard error.
pub data Rebuild { outcome: Outcome, errors: Text }

// What one builder has written so far, and how it ended.
data Run {
  output: List<u8> = [],
  errors: List<u8> = [],
  is_too_large: Bool = false,
  ending: exec.RunResult? = none,
}

fn Run.failure(self) -> Failure? {
  ending = @ending else panic("every child's last event is its exit")

  // It may have exited with 0 before it could be stopped.
  if @is_too_large { return :too_large }

  match ending.status {
    :exited(0) => if ending.complete { none } else { :left_processes }
    :exited(code) => :exited(code)
    :killed(signal) => :killed(signal)
    :timed_out => :timed_out
    :too_large => :too_large
    :not_runnable => :not_run("it isn't a program")
    :needs_terminal => :not_run("it needs a terminal")
    :canceled => :not_run("it was canceled")
    :failed(cause) => :not_run("{cause}")
  }
}

spec fn is_clean(ending: exec.RunResult) -> Bool { ending.status is :exited(0) and ending.complete }

fn Run.outcome(self, built_at: Moment, time_zone: Zone) -> Outcome {
  // Only a builder that finished by itself, with code 0, gives a sheet. It's all that it printed.
  claim if result is :built(sheet) {
    @ending is some(ending)
      and is_clean(ending)
      and not @is_too_large
      and sheet.csv.bytes == @output
  }

  // Such a builder's sheet is never turned down if it can be read.
  claim if @ending is some(ending) and is_clean(ending) and not @is_too_large {
    if @output.utf8() is some(text) and Sheet.parse(text, built_at, time_zone) returns sheet {
      result == :built(sheet)
    }
  }

  if @failure() is some(failure) { return :failed(failure) }
  text = @output.utf8() else return :failed(:bad_sheet("it isn't UTF-8"))
  sheet = Sheet.parse(text, built_at, time_zone) catch e { return :failed(:bad_sheet(e.reason)) }
  :built(sheet)
}

fn start_builder(builder: Setting?, schedule: Path) -> exec.StartResult {
  // In a tree, whatever the builder starts ends with it.
  options = exec.Start { output: :pipe, error: :pipe, group: :tree(0s) }
  if builder is some(program) {
    exec.start("{program} {exec.any_argument(schedule)}", options)
  } else {
    exec.start("/proc/self/exe build {exec.any_argument(schedule)}", options)
  }
}

// These describe what std/children has reported of the child whose key is `unit`.
pub spec fn has_exited(unit: Int) -> Bool {
  any Children<Int>.next returned event { event is some(:exited(key, _)) and key == unit }
}

spec fn has_exited_cleanly(unit: Int) -> Bool {
  any Children<Int>.next returned event {
    event is some(:exited(key, ending)) and key == unit and is_clean(ending)
  }
}

spec fn printed_by(unit: Int) -> [u8] {
  Children<Int>.next.calls.flat_map(call => {
    if call.result is some(some(:output(key, bytes))) and key == unit { bytes } else { [] }
  })
}

// Each run holds what its own child did, and nothing of another's.
spec fn are_recorded(runs: [Run]) -> Bool {
  every at, run in runs {
    (run.is_too_large or run.output == printed_by(at))
      and if run.ending is some(ending) {
        has_exited(at) and (if is_clean(ending) { has_exited_cleanly(at) })
      }
  }
}

// Which units the claims expect to be rebuilt. The code goes by `is_skipped`.
pub spec fn is_wanted(unit: Int, only: Int?) -> Bool { only is none or only == unit }

pub fn is_skipped(unit: Int, only: Int?) -> Bool { only is some(chosen) and chosen != unit }

// A skipped unit's run is left empty.
fn run_builders(production: Production, builder: Setting?, only: Int?) -> List<Run> {
  claim result.size == production.units.size and are_recorded(result)

  var running = Children<Int>.new(max_queued_bytes: 0)
  for at, unit in production.units {
    invariant Children<Int>.add.calls.size == start_builder.calls.size
    invariant start_builder.calls.size
      == if only is some(chosen) {
        if 0 <= chosen < at { 1 } else { 0 }
      } else {
        at
      }

    if is_skipped(at, only) { continue }
    _ = running.add(at, start_builder(builder, unit.schedule), timeout: unit.timeout)
  }

  var runs = List.filled(production.units.size, Run {})
  while not running.is_empty() {
    invariant runs.size == production.units.size and are_recorded(runs)

    running.wait()
    while running.next() is some(event) {
      invariant runs.size == production.units.size and are_recorded(runs)

      match event {
        :output(at, bytes) => if runs[at].output.size + bytes.size <= production.max_sheet_bytes {
          runs[at].output.extend(bytes)
        } else {
          runs[at].is_too_large = true
          running.stop(at)
        }
        :error(at, bytes) => {
          edit errors = runs[at].errors
          errors.extend(bytes)
          errors.remove_range(0, max(errors.size - kept_error_bytes, 0))
        }
        :exited(at, ending) => runs[at].ending = ending
        :writable(_) => panic("nothing is sent to a builder")
      }
    }
  }

  runs
}

// Returns once every builder has exited, with a Rebuild for each unit, in the units' order. With no
// `builder`, each child is this program's own build command. With `only`, which is a unit's
// position, every other unit is skipped, and has none.
pub fn rebuild_all(production: Production, builder: Setting?, only: Int?) -> List<Rebuild?> {
  require if only is some(chosen) { 0 <= chosen < production.units.size }

  // With `only`, one builder is started, and it's that unit's.
  claim if only is not none { start_builder.calls.size == 1 }
  claim before start_builder(_, schedule) {
    if only is some(chosen) { schedule == production.units[chosen].schedule }
  }

  claim never uses exec.start except [start_builder]

  // Each child runs the builder on one unit's schedule, under that unit's key and time limit.
  claim before Children<Int>.add(_, key, child, timeout, _) {
    0 <= key < production.units.size
      and timeout == production.units[key].timeout
      and last start_builder(program, schedule) returned started
      and identical(started, child)
      and program == builder
      and schedule == production.units[key].schedule
  }

  // Every wanted builder has started before any is waited for, and has exited by the end.
  claim before Children<Int>.wait(_) {
    Children<Int>.add.calls.size == if only is none { production.units.size } else { 1 }
  }

  claim every at in 0..production.units.size {
    if is_wanted(at, only) { has_exited(at) }
  }

  // A unit's sheet is all that its own builder printed, and that builder exited cleanly.
  claim result.size == production.units.size
  claim every at, rebuilt in result {
    if rebuilt is some(it) and it.outcome is :built(sheet) {
      has_exited_cleanly(at) and sheet.csv.bytes == printed_by(at)
    }
  }

  claim every at, rebuilt in result { (rebuilt is not none) == is_wanted(at, only) }

  began = Clock.now()
  runs = run_builders(production, builder, only)

  // Nothing is parsed until all have exited, or one large sheet could use up another unit's time.
  List.filled_by(runs.size, at => {
    if is_skipped(at, only) { return none }
    Rebuild {
      outcome: runs[at].outcome(began, production.time_zone),
      errors: runs[at].errors.utf8_lossy().trim(),
    }
  })
}
