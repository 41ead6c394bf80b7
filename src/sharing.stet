// Works out which of the policy's logs share a writer.
import ./policy { Policy }
import ./writer { WriterId }

// The positions in the policy of a writer's first and last logs.
data Turns { first: Size, last: Size }

pub type Sharing { turns: Map<WriterId, Turns> }

pub fn Sharing.new(logs: [Policy]) -> Sharing {
  claim result.describes(logs)

  var turns = Map<WriterId, Turns>()
  for turn, log in logs {
    invariant every at in 0..turn {
      if id_of(logs[at]) is some(id) {
        turns.get(id) is some(span) and span.first <= at <= span.last
      }
    }

    invariant every id, span in turns {
      span.first <= span.last < turn
        and id_of(logs[span.first]) == id
        and id_of(logs[span.last]) == id
    }

    writer = log.writer else continue
    turns[writer.id()] = Turns { first: turns.get(writer.id())?.first else turn, last: turn }
  }

  Sharing { turns }
}

// Returns the position of the last log that has this one's writer, or none if no other log has it.
pub fn Sharing.last_turn(self, log: Policy) -> Size? {
  writer = try log.writer
  turns = try @turns.get(writer.id())
  if turns.first == turns.last { none } else { turns.last }
}

pub spec fn id_of(log: Policy) -> WriterId? {
  writer = try log.writer
  WriterId { pid_file: writer.pid_file.spelling, signal: writer.signal }
}

// Each writer's first and last turns are those of its own logs, and the rest come between them.
pub spec fn Sharing.describes(self, logs: [Policy]) -> Bool {
  every at in 0..logs.size {
    if id_of(logs[at]) is some(id) {
      @turns.get(id) is some(span) and span.first <= at <= span.last
    }
  }
    and every id, span in @turns {
      span.first <= span.last < logs.size
        and id_of(logs[span.first]) == id
        and id_of(logs[span.last]) == id
    }
}

// Whether all of this writer's logs come before this turn.
pub spec fn Sharing.is_done(self, id: WriterId, turn: Int) -> Bool {
  @turns.get(id) is some(span) and span.last < turn
}
