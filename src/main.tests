// Runs the real main on a simulated machine. The tests are in command/, by subject.
import server/scenarios { read_file, run_command, write_file }

pub const header = "name,phase,amps,surge,real_amps,real_surge,fault\n"
pub const log_header = "name,peak,turn\n"
pub const usual = "block.csv --limit 100 --imbalance 60"
pub const usual_with_log = "{usual} --log log.csv"

// Plays the scene on a machine that has this list as block.csv.
pub fn with_list(list: Str, scene: fn()) {
  scenarios.run(main, autostart: false, files: [("block.csv", list)], scene)
}

// These rows have the columns of `header`.
pub fn with_block(rows: Str, scene: fn()) { with_list(header + rows, scene) }

// The machine has a logbook too, as log.csv.
pub fn with_log(rows: Str, log_rows: Str, scene: fn()) {
  with_block(rows, () => {
    write_file("log.csv", log_header + log_rows)
    scene()
  })
}

pub fn expect_account(command: Str, exit_code: u8, printed: Str) {
  result = run_command(command)
  expect result.stdout == printed
  expect result.exit_code == exit_code
}

pub fn expect_log(rows: Str) { expect read_file("log.csv") == log_header + rows }

pub type Draw = Int where 1 <= it <= 70

// A drawn building, whose listed figures have nothing to do with its real ones.
pub data Sample {
  phase: block.Phase,
  listed: (Draw, Draw),
  real: (Draw, Draw),
  fault: block.Fault?,
}

pub fn rows_of(samples: [Sample]) -> Text {
  var rows = ""
  for id, sample in samples {
    Sample { phase, listed, real, .. } = sample
    fault = if sample.fault is some(named) { named.name } else { "" }
    rows += "<{id}>,{phase.letter},{listed.0},{listed.0 + listed.1 - 1},"
    rows += "{real.0},{real.0 + real.1 - 1},{fault}\n"
  }

  rows
}
