// Keeps each goal's matches, so that its rows needn't be tried again.

import ./loop_cache { LoopCache }
import ./matching { Goal, Match, Task, Visit }
import ./problem { Budget, Problem }

// A number on a loop has no spelling, however it got there, so a goal's id is all that its
// spellings depend on. But it may leave the loop by an also line, so accepted texts need more.
type Store = by_id(List<List<Match>?>) | by_loops(LoopCache)

pub type MatchCache { ids: Map<Goal, Size> = Map(), store: Store }

pub fn MatchCache.new(counts_also_lines: Bool) -> MatchCache {
  MatchCache { store: if counts_also_lines { :by_loops(LoopCache.new()) } else { :by_id([]) } }
}

// Goals are numbered from 0, as they're first met.
pub fn MatchCache.id_of(edit self, goal: Goal) -> Size {
  if @ids.get(goal) is some(known) { return known }
  id = @ids.size
  @ids[goal] = id
  match edit @store {
    :by_id(matches) => matches.push(none)
    :by_loops(cache) => cache.add(goal)
  }

  id
}

// Returns the goal's matches, if they're known for holders such as this visit's.
pub fn MatchCache.recall(
  edit self,
  visit: Visit,
  above: [Task],
  edit budget: Budget,
) -> List<Match>? fails Problem {
  match edit @store {
    :by_id(matches) => matches[visit.id]
    :by_loops(cache) => cache.recall(visit, above, edit budget)
  }
}

pub fn MatchCache.remember(
  edit self,
  visit: Visit,
  above: [Task],
  take found: List<Match>,
  edit budget: Budget,
) fails Problem {
  match edit @store {
    :by_id(matches) => matches[visit.id] = found
    :by_loops(cache) => cache.remember(visit, above, found, edit budget)
  }
}
