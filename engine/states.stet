// A state of the world, as one bit for each numbered fact.

pub type State = List<u64>

// Returns the state in which none of that many facts holds.
pub fn empty(fact_count: Size) -> State { List.filled(fact_count.ceil_div(64), u64(0)) }

pub fn holds(state: [u64], fact: Size) -> Bool { (state[fact / 64] >> (fact % 64)) & 1 == 1 }

pub fn all_hold(state: [u64], facts: [Size]) -> Bool { facts.all(fact => holds(state, fact)) }

pub fn add(edit state: State, fact: Size) { state[fact / 64] |= u64(1) << (fact % 64) }

pub fn remove(edit state: State, fact: Size) { state[fact / 64] &= ~(u64(1) << (fact % 64)) }
