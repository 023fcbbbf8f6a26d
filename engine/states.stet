// A state of the world, as one bit for each numbered fact.

pub type State = List<u64>

// Returns the state in which none of that many facts holds.
pub fn empty(fact_count: Size) -> State {
  claim never panics
  claim fact_count <= 64 * result.size
  claim every fact: Size { not has(result, fact) }

  List.filled(fact_count.ceil_div(64), u64(0))
}

pub fn holds(state: [u64], fact: Size) -> Bool {
  claim result == has(state, fact)

  (state[fact / 64] >> (fact % 64)) & 1 == 1
}

pub fn add(edit state: State, fact: Size) {
  claim state == with_fact(old state, fact, true)

  state[fact / 64] |= u64(1) << (fact % 64)
}

pub fn remove(edit state: State, fact: Size) {
  claim state == with_fact(old state, fact, false)

  state[fact / 64] &= ~(u64(1) << (fact % 64))
}

// Equal states have equal hashes, and others seldom do.
pub fn hash(state: [u64]) -> u64 {
  claim never panics

  var mixed: u64 = 0
  for word in state {
    mixed = (mixed ^ word) *% 0x9e37_79b9_7f4a_7c15
    mixed ^= mixed >> 32
  }

  mixed
}

pub spec fn has(state: [u64], fact: Size) -> Bool {
  opaque

  fact < 64 * state.size and has_bit(state[fact / 64], fact % 64)
}

// The state in which these facts hold, or don't, and the rest are as they were.
pub spec fn with_facts(state: [u64], facts: [Size], are_held: Bool) -> [u64] {
  claim result.size == state.size
  claim every fact: Size {
    has(result, fact)
      == if facts.has(fact) and fact < 64 * state.size { are_held } else { has(state, fact) }
  }

  last = facts.last() else return state
  with_fact(with_facts(state, facts[..facts.size - 1], are_held), last, are_held)
}

pub spec fn with_fact(state: [u64], fact: Size, is_held: Bool) -> [u64] {
  opaque

  claim result.size == state.size
  claim every other: Size {
    has(result, other)
      == if other == fact and fact < 64 * state.size { is_held } else { has(state, other) }
  }

  if fact >= 64 * state.size { return state }
  state.with_item_at(fact / 64, with_bit(state[fact / 64], fact % 64, is_held))
}

spec fn has_bit(word: u64, bit: Int) -> Bool { 0 <= bit < 64 and (word >> bit) & 1 == 1 }

spec fn with_bit(word: u64, bit: Int, is_set: Bool) -> u64 {
  require 0 <= bit < 64
  claim every other in 0..64 {
    has_bit(result, other) == if other == bit { is_set } else { has_bit(word, other) }
  } by bits

  if is_set { word | (u64(1) << bit) } else { word & ~(u64(1) << bit) }
}
