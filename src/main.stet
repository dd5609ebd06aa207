// bring-back BLOCK --limit AMPS --imbalance AMPS [--speed N] [--log FILE] [--first NAME]
//
// Prints its progress on standard error, and the final account on standard output.
import cli
import io
import sockets
import system
import tasks
import ./account { Account }
import ./block { Amps, Block, PositiveAmps }
import ./board
import ./crew
import ./dispatcher { Dispatcher }
import ./logbook { Logbook }
import ./pace { Pace, Speed }
import ./radio { Radio, Simulation }
import ./street { Strain, Street }
import ./supply { Limits }
import ./switches { Switches }

// Nothing else can reach a switch, so `attend`'s claim covers every order.
claim never uses Switches except [crew.attend]

// Nothing else can clear a building to start, so what `try_close` requires holds of every start.
claim never uses board.Board.try_close except [dispatcher.Dispatcher.try_close]

// A file is only ever replaced whole, and only by `run`.
claim never uses files except [files.read, io.save]
claim never uses io.save except [run]

// A run goes by the logbook that it will replace.
claim before run(outage) {
  if outage.log is some(path) {
    last read_logbook(path) returned book and identical(book, outage.logged)
  }
}

// After a signal, this is long enough to see out a switch and a meter that both keep silent.
const grace = 2m

// This is a list so that a second name is refused, and doesn't replace the first.
type FirstNames = List<Text> where it.size <= 1, "can only be given once"

// Reconnects a neighborhood's buildings to a generator, through simulated remote switches.
data Options {
  block: cli.File,      // a CSV file with the columns name, phase, amps and surge
  limit: PositiveAmps,  // the most that one phase may carry
  imbalance: Amps,      // the most that one phase may be ahead of another
  speed: Speed = 1,     // run N times faster than real time
  log: cli.File?,       // a CSV logbook of peaks and turns, kept from one outage to the next
  first: FirstNames,    // the one building to start first, and alone
}

Options is cli.Cli {
  block as "BLOCK",
  limit as "--limit AMPS",
  imbalance as "--imbalance AMPS",
  log as "--log FILE",
  first as "--first NAME"
}

// All that a run goes by. It's read and checked before any switch moves.
data Outage {
  listed: Block,
  limits: Limits,
  speed: Speed,
  named: Size?,     // The building that `--first` names.
  log: Path?,       // Where the logbook is kept, if anywhere.
  logged: Logbook,  // What it held when the run began.
}

// Why there will be no run.
data Refusal { reason: Text }

fn read_outage(options: Options) -> Outage {
  listed = read_list(options.block.path())
  named = find_named(listed, options.first)
  log = options.log?.path()
  logged = if log is some(path) { read_logbook(path) } else { Logbook.new() }
  limits = Limits { per_phase: options.limit, imbalance: options.imbalance }
  Outage { listed, limits, speed: options.speed, named, log, logged }
}

fn read_list(path: Path) -> Block {
  text = io.read_text(path) catch e { fail Refusal { reason: "{e}" } }
  block.parse(text) catch e { fail Refusal { reason: e.reason } }
}

fn find_named(listed: Block, first: FirstNames) -> Size? {
  name = try first.first()
  id = listed.find(name) else fail Refusal { reason: "--first: \"{name}\" isn't in the list" }
  id
}

fn read_logbook(path: Path) -> Logbook {
  // One that can't be read is never taken for empty, since its peaks would then be saved over.
  claim before logbook.parse(text) {
    (last io.read_text(path, _) returned contents and contents == text)
      or io.read_text(path, _) failed io.Error { reason: :missing, .. }
  }

  text = io.read_text(path) catch e {
    if e.reason is :missing { "" } else { fail Refusal { reason: "{e}" } }
  }

  logbook.parse(text) catch e { fail Refusal { reason: "{path.display()}: {e.reason}" } }
}

// Returns the exit code, which is 0 only if everyone has power and the generator kept its limits.
fn run(outage: Outage) -> u8 {
  // The account of this run is written once, or else the exit code says that it was lost.
  claim before io.write_stdout(bytes) {
    any crew.restore(buildings, given, _, _, first) returned ended {
      buildings == outage.listed.buildings
        and first == outage.named
        and given == outage.limits
        and bytes.starts_with(account.of(ended).text())
    }
  }

  claim io.write_stdout.calls.size == 1 and (result == 3 or io.write_stdout returned _)

  // The old logbook is saved with this run's findings, or else the exit code says that it wasn't.
  claim before io.save(path, bytes, _) {
    outage.log == path and any crew.restore(_, _, _, given, _) returned ended {
      identical(given, outage.logged)
        and bytes == outage.logged.after(account.findings(ended)).text()
    }
  }

  claim if outage.log is none {
    io.save never called
  } else {
    io.save.calls.size == 1 and (result == 3 or io.save returned _)
  }

  (outcome, strain) = restore_simulated(outage)

  // The logbook goes first, so that it isn't held up by an account that nobody is reading.
  is_log_kept = save_logbook(outage, outcome)
  listing = account.of(outcome)
  is_printed = print_account(listing, outcome, strain)
  exit_code(
    is_all_written: is_log_kept and is_printed,
    has_everyone_power: listing.powered.size == outage.listed.buildings.size,
    kept_limits: strain.is_within(outage.limits),
  )
}

table exit_code(is_all_written: Bool, has_everyone_power: Bool, kept_limits: Bool) -> u8 {
  false | _    | _    => 3
  true  | true | true => 0
  true  | _    | _    => 1
}

// Returns how things stand at the end, and what the simulated generator really went through.
fn restore_simulated(outage: Outage) -> (Dispatcher, Strain) {
  pace = Pace.new(outage.speed)
  with Simulation = Street.new(outage.listed.realities) {
    outcome = with Switches = (Radio { pace }) {
      crew.restore(outage.listed.buildings, outage.limits, pace, outage.logged, outage.named)
    }

    (outcome, Simulation.strain())
  }
}

// Returns false, and says why, if there's a logbook and it couldn't be written.
fn save_logbook(outage: Outage, outcome: Dispatcher) -> Bool {
  path = outage.log else return true
  updated = outage.logged.after(account.findings(outcome))
  tasks.uncanceled(forever, () => io.save(path, updated.text())) catch e {
    complain("the logbook couldn't be written: {e}")
    return false
  }

  true
}

// Returns false, and says why, if the account couldn't be written.
fn print_account(listing: Account, outcome: Dispatcher, strain: Strain) -> Bool {
  text = listing.text()
    + account.load_line(outcome.board.forecast())
    + account.strain_lines(strain, outcome.board.limits)
  tasks.uncanceled(forever, () => io.write_stdout(text)) catch e {
    complain("the account was lost: {e}")
    return false
  }

  true
}

fn complain(message: Str) { Log.line("bring-back: {system.unquoted_line(message)}") }

// The library's help says that any list can be repeated, which isn't so of `FirstNames`.
fn report_usage(problem: cli.Error) -> u8 {
  if problem.reason is not :help { return cli.report(problem) }
  for line in problem.help { Console.print("{line}".trim_suffix(" (can be repeated)")) }
  0
}

fn main() -> u8 {
  options = cli.read<Options>("bring-back", prints_help: false) catch e { return report_usage(e) }
  outage = read_outage(options) catch e {
    complain(e.reason)
    return 2
  }

  (code, received) = sockets.until_signal([:int, :term, :hup], grace, () => run(outage))
  if received is some(signal) { Signals.exit_with_signal(signal) }
  code
}
