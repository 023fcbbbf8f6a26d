// Notices when blame's searches keep doing the same work, so that more facts should share each one.
//
// A search costs states for the steps of its plan, and time for every action that it has to read,
// however few states it visits. Either can be repeated without the other: a long shared step takes
// many states, while an installed base with thousands of actions behind it takes none.
import ./catalog { Catalog }
import ./task { are_below }

// A group that gets no plan wastes states, so it's only worth risking that for time once this many
// facts have been read again. They take a few hundredths of a second.
const free_rereading = 300_000

// Even then, groups only grow while a search reads more than this many facts again for each new
// one. At or below that, reading takes at most nine times as long as it has to, so a larger group
// has little time to save for the states that it risks. Only speed and states depend on this
// number.
const rereading_per_new_fact = 8

// What a search that found a plan has done, by the positions of the actions.
pub data Work {
  steps: List<Size>,
  actions_read: List<Size>,  // All that could have mattered to its goal.
}

// What the searches so far have done.
pub type History {
  steps: Set<Size> = Set(),
  actions_read: Set<Size> = Set(),
  facts_reread: Size = 0,
}

pub fn History.new() -> History { History {} }

// Adds a search's work, and returns true if that mostly repeated what earlier searches did.
pub fn History.record<Name: Copy + Owned, Fact: Key + Copy + Owned>(
  edit self,
  catalog: Catalog<Name, Fact>,
  work: Work,
) -> Bool {
  proved require are_below(work.actions_read, catalog.actions.size)
  claim never panics
  claim terminates

  repeated_steps = work.steps.count(step => @steps.has(step))
  @steps.extend(work.steps)

  var new: Size = 0, again: Size = 0
  for position in work.actions_read {
    action = catalog.tidy_action(position)
    facts = Size(action.requires.size + action.adds.size + action.removes.size)
    if @actions_read.add(position) { new.add_capped(facts) } else { again.add_capped(facts) }
  }

  @facts_reread.add_capped(again)
  wastes_states = 2 * repeated_steps > work.steps.size
  wastes_time = @facts_reread > free_rereading and again > rereading_per_new_fact * new
  wastes_states or wastes_time
}
