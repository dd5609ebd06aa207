// bring-back BLOCK --limit AMPS --imbalance AMPS [--log FILE] [--first NAME]
//
// Prints its progress on standard error, and the final account on standard output.
import cli
import io
import sockets
import system
import tasks
import ./account
import ./block { Amps, Block, PositiveAmps }
import ./board
import ./crew
import ./dispatcher
import ./logbook { Logbook }
import ./pace { Pace, Speed }
import ./radio { Radio, Simulation }
import ./sheet { BadSheet }
import ./street { Street }
import ./supply { Limits }
import ./switches { Switches }

// Nothing else can reach a switch, so `attend`'s claim covers every order.
claim never uses Switches except [crew.attend]

// Nothing else can clear a building to start, so what `try_close` requires holds of every start.
claim never uses board.Board.try_close except [dispatcher.Dispatcher.try_close]

// A file is only ever replaced whole, and only by `run`.
claim never uses files except [files.read, io.save]
claim never uses io.save except [run]

// A run goes by the logbook that it will replace.
claim before run(_, _, _, log, logged, _) {
  if log is some(path) {
    last read_logbook(path) returned book and identical(book, logged)
  }
}

// After a signal, this is long enough to see out a switch and a meter that both keep silent.
const grace = 2m

// This is a list so that a second name is refused, and doesn't replace the first.
type FirstNames = List<Text> where it.size <= 1, "can only be given once"

// Reconnects a neighborhood's buildings to a generator, through simulated remote switches.
data Options {
  block: cli.File,      // a CSV file with the columns name, phase, amps and surge
  limit: PositiveAmps,  // the most that one phase may carry
  imbalance: Amps,      // the most that one phase may be ahead of another
  speed: Speed = 1,     // run N times faster than real time
  log: cli.File?,       // a CSV logbook of peaks and turns, kept from one outage to the next
  first: FirstNames,    // the one building to start first, and alone
}

Options is cli.Cli {
  block as "BLOCK",
  limit as "--limit AMPS",
  imbalance as "--imbalance AMPS",
  log as "--log FILE",
  first as "--first NAME"
}

// Returns the exit code, which is 0 only if everyone has power and the generator kept its limits.
fn run(
  listed: Block,
  limits: Limits,
  speed: Speed,
  log: Path?,
  logged: Logbook,
  named: Size?,
) -> u8 {
  // The account of this run is written once, or else the exit code says that it was lost.
  claim before io.write_stdout(bytes) {
    any crew.restore(buildings, given, _, _, first) returned ended {
      buildings == listed.buildings
        and first == named
        and given == limits
        and bytes.starts_with(account.of(ended).text())
    }
  }

  claim io.write_stdout.calls.size == 1 and (result == 3 or io.write_stdout returned _)

  // The old logbook is saved with this run's findings, or else the exit code says that it wasn't.
  claim before io.save(path, bytes, _) {
    log == path and any crew.restore(_, _, _, given, _) returned ended {
      identical(given, logged) and bytes == logged.after(account.findings(ended)).text()
    }
  }

  claim if log is none {
    io.save never called
  } else {
    io.save.calls.size == 1 and (result == 3 or io.save returned _)
  }

  pace = Pace.new(speed)
  (outcome, strain) = with Simulation = Street.new(listed.realities) {
    restored = with Switches = (Radio { pace }) {
      crew.restore(listed.buildings, limits, pace, logged, named)
    }

    (restored, Simulation.strain())
  }

  // The logbook goes first, so that it isn't held up by an account that nobody is reading.
  var is_log_lost = false
  if log is some(path) {
    updated = logged.after(account.findings(outcome))
    tasks.uncanceled(forever, () => io.save(path, updated.text())) catch e {
      is_log_lost = true
      _ = report(3, "the logbook couldn't be written: {e}")
    }
  }

  listing = account.of(outcome)
  text = listing.text()
    + account.load_line(outcome.board.forecast())
    + account.strain_lines(strain, limits)
  tasks.uncanceled(forever, () => io.write_stdout(text)) catch e {
    return report(3, "the account was lost: {e}")
  }

  if is_log_lost { return 3 }
  if listing.powered.size == listed.buildings.size and strain.is_within(limits) { 0 } else { 1 }
}

fn read_logbook(path: Path) -> Logbook {
  // One that can't be read is never taken for empty, since its peaks would then be saved over.
  claim before logbook.parse(text) {
    (last io.read_text(path, _) returned contents and contents == text)
      or io.read_text(path, _) failed io.Error { reason: :missing, .. }
  }

  text = io.read_text(path) catch io.Error { reason: :missing, .. } { "" }
  logbook.parse(text) catch e { fail BadSheet { reason: "{path.display()}: {e.reason}" } }
}

fn report(exit_code: u8, message: Str) -> u8 {
  io.report(exit_code, "bring-back: {system.unquoted_line(message)}")
}

// The library's help says that any list can be repeated, which isn't so of `FirstNames`.
fn report_usage(problem: cli.Error) -> u8 {
  if problem.reason is not :help { return cli.report(problem) }
  for line in problem.help { Console.print("{line}".trim_suffix(" (can be repeated)")) }
  0
}

fn main() -> u8 {
  options = cli.read<Options>("bring-back", prints_help: false) catch e { return report_usage(e) }
  text = io.read_text(options.block.path()) catch e { return report(2, "{e}") }
  listed = block.parse(text) catch e { return report(2, e.reason) }
  var named: Size? = none
  if options.first is [name] {
    named = listed.find(name)
    if named is none { return report(2, "--first: \"{name}\" isn't in the list") }
  }

  log = options.log?.path()
  logged = if log is some(path) {
    read_logbook(path) catch e {
      return match e {
        io.Error(problem) => report(2, "{problem}")
        BadSheet(problem) => report(2, problem.reason)
      }
    }
  } else {
    Logbook.new()
  }

  limits = Limits { per_phase: options.limit, imbalance: options.imbalance }
  (exit_code, received) = sockets.until_signal(
    [:int, :term, :hup],
    grace,
    () => run(listed, limits, options.speed, log, logged, named),
  )

  if received is some(signal) { Signals.exit_with_signal(signal) }
  exit_code
}
