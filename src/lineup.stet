// Going ahead, which is how others start when the building that they wait for doesn't fit. The run
// takes its groups from here, and so does looking ahead, so the two can't differ.
import ./block { Building, Phase }
import ./supply { Loads }

// A building that's waiting, at this place in the dispatcher's queue. Long lists of these are
// searched again and again, so each holds what a search needs, and borrows the rest.
pub data Candidate { place: Size, phase: Phase, estimate: Int, building: read Building }

// Those who are waiting at a moment when nothing is under way.
pub type Lineup {
  pub readonly queues: [List<Candidate>; 3],  // One for each phase.
  pub readonly measured_kinds: Set<Str>,
}
  claim every phase: Phase {
    are_in_order(@queues[Int(phase)]) and every each in @queues[Int(phase)] { each.phase == phase }
  }

pub spec fn are_in_order(candidates: [Candidate]) -> Bool {
  every later in 0..candidates.size {
    every earlier in 0..later { candidates[earlier].place < candidates[later].place }
  }
}

// It fits in this much room, and nobody who's ahead of it in its queue does.
spec fn is_first_that_fits(candidate: Candidate, queue: [Candidate], room: Int) -> Bool {
  queue.has(candidate)
    and candidate.estimate <= room
    and every other in queue { other.place >= candidate.place or other.estimate > room }
}

pub fn Lineup.new(take waiting: List<Candidate>, take measured_kinds: Set<Str>) -> Lineup {
  proved require are_in_order(waiting)
  claim identical(result.measured_kinds, old measured_kinds)
  claim every each in old waiting { result.queues[Int(each.phase)].has(each) }
  claim every phase: Phase {
    every each in result.queues[Int(phase)] { (old waiting).has(each) }
  }

  var queues: [List<Candidate>; 3] = [[], [], []]
  for at, each in take waiting {
    invariant every phase: Phase {
      are_in_order(queues[Int(phase)]) and every queued in queues[Int(phase)] {
        queued.phase == phase and (old waiting)[..at].has(queued)
      }
    }

    queues[Int(each.phase)].push(each)
  }

  Lineup { queues, measured_kinds }
}

// Takes out those who go ahead of a building on `own_phase`. Load on the other phases may yet make
// room for it, so its own phase is the last resort.
pub fn Lineup.take_group(edit self, own_phase: Phase, room: Loads) -> List<Candidate> {
  claim every each in result {
    is_first_that_fits(each, (old @queues)[Int(each.phase)], room.on(each.phase))
  }

  // Somebody goes ahead if anybody fits.
  claim if result.is_empty() {
    every phase: Phase {
      every each in (old @queues)[Int(phase)] { each.estimate > room.on(phase) }
    }
  }

  // No two are of a kind that hasn't been measured.
  claim every later, each in result {
    (old @measured_kinds).has(each.building.kind)
      or every earlier in 0..later { result[earlier].building.kind != each.building.kind }
  }

  var group = List<Candidate>()
  for phase in Phase.all {
    if phase != own_phase { @take_first_that_fits(phase, room, edit group) }
  }

  if group.is_empty() { @take_first_that_fits(own_phase, room, edit group) }
  group
}

fn Lineup.take_first_that_fits(edit self, phase: Phase, room: Loads, edit group: List<Candidate>) {
  edit queue = @queues[Int(phase)]
  most = room.on(phase)
  at = queue.find_where(each => each.estimate <= most) else return

  // One that waits only for the first of its kind keeps its place.
  kind = queue[at].building.kind
  if group.any(each => each.building.kind == kind) and not @measured_kinds.has(kind) { return }
  group.push(queue.remove(at))
}

pub fn Lineup.count_as_measured(edit self, kind: Str) {
  from kind

  _ = @measured_kinds.add(kind)
}
