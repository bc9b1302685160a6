// Works out which balances each counter lies between.

import ./balance { Balance }

// A balance that uses a counter, by its position, and what it takes each item to be worth.
pub data End { part: Size, worth: Int }

// Items that pass the counter leave its senders and enter its receivers. Only a broadcast has
// several of either, and a counter at the edge has none on one side.
pub data Crossing { counter: Size, senders: List<End> = [], receivers: List<End> = [] }

pub fn Crossing.is_inner(self) -> Bool { not @senders.is_empty() and not @receivers.is_empty() }
pub fn Crossing.end_count(self) -> Int { @senders.size + @receivers.size }
pub fn Crossing.is_broadcast(self) -> Bool { @end_count() > 2 }
pub fn Crossing.parts(self) -> List<Size> { (@senders + @receivers).map(end => end.part) }

// The crossing of each counter that the parts use.
pub fn crossings(parts: [Balance]) -> Map<Size, Crossing> {
  var found = Map<Size, Crossing>()
  for position, part in parts {
    for term in part.terms {
      edit crossing = found.get_or_insert(term.counter, Crossing { counter: term.counter })
      edit side = if term.factor < 0 { crossing.senders } else { crossing.receivers }
      side.push(End { part: position, worth: term.factor.abs() })
    }
  }

  found
}
