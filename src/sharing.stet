// Works out which of the policy's logs share a writer.
import ./policy { Policy }
import ./writer { WriterId }

// The positions in the policy of a writer's first and last logs.
data Turns { first: Size, last: Size }

pub type Sharing { turns: Map<WriterId, Turns> }

pub fn Sharing.new(logs: [Policy]) -> Sharing {
  var turns = Map<WriterId, Turns>()
  for turn, log in logs {
    writer = log.writer else continue
    turns[writer.id()] = Turns { first: turns.get(writer.id())?.first else turn, last: turn }
  }

  Sharing { turns }
}

// Returns the position of the last log that has this one's writer, or none if no other log has it.
pub fn Sharing.last_turn(self, log: Policy) -> Size? {
  writer = try log.writer
  turns = try @turns.get(writer.id())
  if turns.first == turns.last { none } else { turns.last }
}
