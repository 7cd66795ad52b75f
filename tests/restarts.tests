// A program that saves just when README.md says to, and may be restarted after any call.
import fdr { Series }
import json

const readme: Str = embed "../README.md"

// The sentence that says which calls to save after.
fn advice() -> Str {
  (_, rest) = readme.cut_text("Save it after")
  (rest else panic("README.md doesn't say when to save")).cut('.').0
}

type Program { series: Series, saved: Text }

fn Program.new(take series: Series) -> Program { Program { saved: json.encode(series), series } }

fn Program.has_called(edit self, name: Str) {
  if advice().contains("`{name}`") { @saved = json.encode(@series) }
}

fn Program.restart(edit self) { @series = json.decode<Series>(@saved) }

test "a cancelled test and a new floor both outlast a restart" {
  var program = Program.new(Series.lord())
  _ = program.series.ask()
  program.has_called("ask")
  _ = program.series.cancel(1)
  program.has_called("cancel")
  program.series.set_floor(0.01)
  program.has_called("set_floor")

  program.restart()
  expect program.series.report(1, 0.001) fails :already_decided(:no_discovery)
  expect program.series.discovery_count() == 0
  expect program.series.allowance() == 0.025 and program.series.next_threshold() == 0.01
}

// `report` and `cancel` are of the oldest pending test. A p-value is in 255ths, and a floor in
// ten-thousandths.
type Step = ask | report(u8) | cancel | set_floor(u8)

test "after any call, a restart leaves the series just as it was" (
  uses_lord: Bool,
  steps: List<Step>,
) {
  var program = Program.new(if uses_lord { Series.lord() } else { Series.saffron() })
  for step in steps {
    oldest = program.series.pending_tests().first()
    match step {
      :ask => {
        _ = program.series.ask()
        program.has_called("ask")
      }
      :report(result) => if oldest is some(number) {
        _ = program.series.report(number, F64(result) / 255.0)
        program.has_called("report")
      }
      :cancel => if oldest is some(number) {
        _ = program.series.cancel(number)
        program.has_called("cancel")
      }
      :set_floor(level) => {
        program.series.set_floor(F64(level) / 10_000.0)
        program.has_called("set_floor")
      }
    }

    before = program.series
    program.restart()
    expect program.series == before
  }
}

const source: Str = embed "../fdr.stet"

// So a call that's added later can't be left out.
test "README.md says to save after just the calls that can change a series" {
  for declaration in source.split_text("pub fn Series.").list()[1..] {
    (name, parameters) = declaration.cut('(')
    changes = (parameters else panic("not a function")).trim_start().starts_with("edit self")
    expect (name, advice().contains("`{name}`")) == (name, changes)
  }
}
