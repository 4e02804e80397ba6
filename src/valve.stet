// Steps the valve, and checks its index mark at every step.
import ./rig { Rig }

// The mark showed in the middle of a turn, or didn't at its end.
pub data MisplacedMark {}

// One turn of the valve, from the mark round to the mark.
pub type Turn { pub readonly ports: Size, pub readonly steps: Size = 0 }

// The valve has to be at the mark.
pub fn Turn.new(ports: Size) -> Turn { Turn { ports } }

// How many of the steps so far showed the mark.
pub spec fn marks_seen() -> Int { Rig.step.calls.count(call => call.result == true) }

pub spec fn is_at_mark_if_it_moved() -> Bool {
  Rig.step never called or last Rig.step returned true
}

pub fn Turn.advance_to(edit self, port: Size) {
  require @steps < port <= @ports
  claim @ports == old @ports
  claim if succeeds { @steps == port and Rig.step.calls.size == port - old @steps }
  claim if succeeds and port < @ports { marks_seen() == 0 }
  claim if succeeds and port == @ports { marks_seen() == 1 and last Rig.step returned true }

  // It fails only at a step whose mark is wrong.
  claim if fails {
    last Rig.step returned shows and shows != (old @steps + Rig.step.calls.size == @ports)
  }

  while @steps < port {
    invariant marks_seen() == if @steps == @ports { 1 } else { 0 }

    @steps += 1
    if Rig.step() != (@steps == @ports) { fail MisplacedMark {} }
  }
}

pub fn Turn.finish(edit self) { @advance_to(@ports) }

// A slipping valve can need more than one turn, or jump over the mark.
const search_turns = 3

// Steps from wherever the valve is until the mark shows, and returns whether it did.
pub fn find_mark(ports: Size) -> Bool {
  // It stops at the first mark, and gives up only after three turns without one.
  claim if result { marks_seen() == 1 and last Rig.step returned true }
  claim if not result { marks_seen() == 0 and Rig.step.calls.size == 3 * ports }

  for _ in 0..search_turns * ports {
    if Rig.step() { return true }
  }

  false
}
