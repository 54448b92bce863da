// Who sits where.
import ./cast { Brother, brothers }
import ./grounds { Stall, stall_count }

// There are as many stalls as brothers, and nobody is ever left without one.
pub type Choir { pub readonly seats: List<Brother> }
  claim @seats.size == stall_count
  claim every brother: Brother { @seats.has(brother) }
  // Nobody has two.
  claim every a in 0..@seats.size {
    every b in 0..a { @seats[a] != @seats[b] }
  }

pub fn Choir.new() -> Choir { Choir { seats: brothers } }

pub fn Choir.stall_of(self, brother: Brother) -> Stall {
  claim @seats[result] == brother

  @seats.find(brother) else panic("every brother has a stall")
}

pub fn Choir.stalls_apart(self, a: Brother, b: Brother) -> Int {
  (@stall_of(a) - @stall_of(b)).abs()
}

pub spec fn Choir.others(self, brother: Brother) -> [Brother] {
  @seats.filter(other => other != brother)
}

// The brothers in between shuffle along to make room.
pub fn Choir.move(edit self, brother: Brother, stall: Stall) {
  claim @seats[stall] == brother and @stall_of(brother) == stall
  claim @others(brother) == old @others(brother)

  _ = @seats.remove(@stall_of(brother))
  spec rest = @seats
  prove rest.filter(other => other != brother) == old @others(brother)
  @seats.insert(stall, brother)
  prove is_permutation(@seats, old @seats)
}
