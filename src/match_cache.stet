// Keeps each goal's matches, so that its rows needn't be tried again.

import ./loop_cache { LoopCache }
import ./matching { Goal, Match, Task }
import ./problem { Budget, Problem }

// A number on a loop has no spelling, however it got there, so a goal's id is all that its
// spellings depend on. But it may leave the loop by an also line, so accepted texts need more.
type Store = by_id(List<List<Match>?>) | by_loops(LoopCache)

pub type MatchCache { ids: Map<Goal, Size> = Map(), store: Store }

pub fn MatchCache.new(counts_also_lines: Bool) -> MatchCache {
  MatchCache { store: if counts_also_lines { :by_loops(LoopCache.new()) } else { :by_id([]) } }
}

// Goals are numbered from 0, as they're first met.
pub fn MatchCache.id_of(edit self, goal: Goal) -> Size {
  next = @ids.size
  id = @ids.get_or_insert(goal, next)
  if id == next {
    match edit @store {
      :by_id(matches) => matches.push(none)
      :by_loops(cache) => cache.add(goal)
    }
  }

  id
}

// Returns the goal's matches, if they're known for such holders.
pub fn MatchCache.recall(edit self, id: Size, holders: [Task], edit budget: Budget) -> List<Match>?
    fails Problem {
  match edit @store {
    :by_id(matches) => matches[id]
    :by_loops(cache) => cache.recall(id, holders, edit budget)
  }
}

pub fn MatchCache.remember(
  edit self,
  id: Size,
  holders: [Task],
  found: [Match],
  edit budget: Budget,
) fails Problem {
  match edit @store {
    :by_id(matches) => matches[id] = copy found
    :by_loops(cache) => cache.remember(id, holders, found, edit budget)
  }
}
