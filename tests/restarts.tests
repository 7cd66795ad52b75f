// A series that's saved and read back carries on as if it hadn't been.
import fdr { Series }
import json
import ./helpers/formats { Format }
import ./helpers/samples { after, busy_series }
import ./helpers/steps { Step, in_255ths, in_ten_thousandths }

test "a restored series keeps its verdicts and its pending thresholds" {
  var series = each(Format.all).restart(busy_series())
  expect series.report(1, 0.9) fails :already_decided(:discovery)
  expect series.report(2, 0.0) fails :already_decided(:no_discovery)
  expect series.report(3, 0.5).threshold == busy_series().threshold(3)
  expect series.ask().test == 4
}

test "an undamaged save keeps its last verdict, and doesn't give that test's number out again" {
  var series = Format.json.restart(after(Series.lord(), [0.9, 0.9, 0.9]))
  expect series.verdict(3) == :no_discovery
  expect series.ask().test == 4
}

type Event = call(Step<u8, u8>) | restart(Format)

test "a restart changes no later answer" (uses_lord: Bool, events: List<Event>) {
  var steady = if uses_lord { Series.lord() } else { Series.saffron() }, restarted = copy steady
  for event in events {
    match event {
      :call(step) => {
        answer = step.play(edit steady, in_255ths, in_ten_thousandths)
        expect step.play(edit restarted, in_255ths, in_ten_thousandths) == answer
      }
      :restart(format) => restarted = format.restart(restarted)
    }

    expect restarted.pending_tests() == steady.pending_tests()
    expect restarted.allowance_units() == steady.allowance_units()
    expect restarted.granted_units() == steady.granted_units()
  }
}

const readme: Str = embed "../README.md"

// The sentence that says which calls to save after.
fn advice() -> Str {
  (_, rest) = readme.cut_text("Save it after")
  (rest else panic("README.md doesn't say when to save")).cut('.').0
}

// A program that saves just when README.md says to, and may be restarted after any call.
type Program { series: Series, saved: Text }

fn Program.new(take series: Series) -> Program { Program { saved: json.encode(series), series } }

fn Program.has_called(edit self, name: Str) {
  if advice().contains("`{name}`") { @saved = json.encode(@series) }
}

fn Program.restart(edit self) { @series = json.decode<Series>(@saved) }

test "a cancelled test and a new floor both outlast a restart" {
  var program = Program.new(Series.lord())
  _ = program.series.ask()
  program.has_called("ask")
  _ = program.series.cancel(1)
  program.has_called("cancel")
  program.series.set_floor(0.01)
  program.has_called("set_floor")

  program.restart()
  expect program.series.report(1, 0.001) fails :already_decided(:no_discovery)
  expect program.series.discovery_count() == 0
  expect program.series.allowance() == 0.025 and program.series.next_threshold() == 0.01
}

table call_name(step: Step<u8, u8>) -> Str {
  :ask          => "ask"
  :report(_, _) => "report"
  :cancel(_)    => "cancel"
  :set_floor(_) => "set_floor"
}

test "after any call, a restart leaves the series just as it was" (
  uses_lord: Bool,
  steps: List<Step<u8, u8>>,
) {
  var program = Program.new(if uses_lord { Series.lord() } else { Series.saffron() })
  for step in steps {
    answer = step.play(edit program.series, in_255ths, in_ten_thousandths)
    if answer is not none { program.has_called(call_name(step)) }

    before = program.series
    program.restart()
    expect program.series == before
  }
}

const source: Str = embed "../fdr.stet"

// So a call that's added later can't be left out.
test "README.md says to save after just the calls that can change a series" {
  for declaration in source.split_text("pub fn Series.").list()[1..] {
    (name, parameters) = declaration.cut('(')
    changes = (parameters else panic("not a function")).trim_start().starts_with("edit self")
    expect (name, advice().contains("`{name}`")) == (name, changes)
  }
}
