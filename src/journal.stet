// The ship's log: what happened, and which earlier event made it happen. Whatever brings an event
// about names its cause there and then, so nothing has to be guessed after a wreck.
import bytes { Bytes }
import ./happening { Happening }

// An event's position in the log.
pub type EventId = Size

pub data Event { tick: Size, what: Happening, cause: EventId? }

pub type Journal { pub readonly events: List<Event> = [] }
  // A cause always comes before its effect.
  claim every id in 0..@events.size { @events[id].cause is not some(cause) or cause < id }

pub Journal is Bytes

pub fn Journal.new() -> Journal { Journal {} }

pub spec fn Journal.what(self, id: Int) -> Happening? { @events.get(id)?.what }

pub fn Journal.record(edit self, event: Event) -> EventId {
  require event.cause is not some(cause) or cause < @events.size
  claim @events == old @events + [event] and result == (old @events).size

  @events.push(event)
  @events.size - 1
}

// Returns this event, then its cause, and so on back to one that had no cause aboard or aloft.
pub fn Journal.chain(self, last: EventId) -> List<EventId> {
  require last < @events.size
  claim terminates
  claim result.size > 0 and result[0] == last
  claim every id in result { id < @events.size }
  claim every i in 1..result.size { @events[result[i - 1]].cause == result[i] }
  claim @events[result[result.size - 1]].cause is none

  var chain: List<EventId> = [last], id = last
  while @events[id].cause is some(cause) {
    invariant chain.size > 0 and chain[chain.size - 1] == id and id < @events.size
    decreases id

    chain.push(cause)
    id = cause
  }

  chain
}

test "a chain skips events that only happened in between" {
  var journal = Journal.new()
  first = journal.record(Event { tick: 0, what: :cast_off, cause: none })
  _ = journal.record(Event { tick: 1, what: :throttle_set(:slow), cause: none })
  last = journal.record(Event { tick: 2, what: :throttle_set(:full), cause: first })
  expect journal.chain(last) == [last, first]
}
