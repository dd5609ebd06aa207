// The lines that are printed as the work goes on.
import ./circuit { Circuit }
import ./dispatcher { Event }

pub fn line(elapsed: Duration, event: Event) -> Text {
  "{elapsed.float_seconds().to_fixed(1).pad_start(6)}s  {describe(event)}"
}

fn describe(event: Event) -> Text {
  match event {
    :closing(group) => {
      starts = group.map(start => "{start.name} ({start.surge} A on {start.phase.letter})")
      "Closing {starts.join(", ")}"
    }
    :stopping => "Stopping, once the switches under way are accounted for"
    :changed(name, circuit) => "  {name} {state_of(circuit)}"
    :revised(kind, percent) => {
      subject = if kind.is_empty() { "Surges" } else { "Surges for \"{kind}\"" }
      "  {subject} are now taken as {percent}% of what's listed"
    }
  }
}

fn state_of(circuit: Circuit) -> Text {
  match circuit.stage {
    :waiting => "is open, and waits for another attempt"
    :closing => "is being closed"
    :silent => "didn't answer, and counts as {circuit.most()} A until checked"
    :starting if circuit.peak > circuit.predicted =>
      "surged to {circuit.peak} A, above the predicted {circuit.predicted} A"
    :starting => "is closed"
    :on => "settled at {circuit.steady} A, after a peak of {circuit.peak} A"
    :unmetered => "has no steady reading, and stays counted as {circuit.most()} A"
    :opening => "draws more than there's room for, and is being opened"
    :unreachable => "can't be reached, and stays counted as {circuit.most()} A"
    :given_up => "is left open after {circuit.attempts} attempts"
  }
}

// An ordinary start only gets a line when it has settled.
pub fn is_notable(event: Event) -> Bool {
  :changed(_, circuit) = event else return true
  circuit.stage is not :starting or circuit.peak > circuit.predicted
}
