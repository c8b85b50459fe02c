// Tracks where a goal's numbers could return to, so that its matches are reused only where that's
// right.
//
// A *place* is a set in one variant. A number can't be handed back to a place that's still waiting
// for it, so such a place is *barred*. Only the barred places that a goal reaches can affect its
// matches. A table without loops has none, and each of its goals is matched just once.

import ./matching { Goal }
import ./problem { Budget, Problem }

// Looking a place up is much less work than trying a row.
const places_per_step = 10

// A goal that's being matched. It has the numbers of all the visits from `held_from` on, unchanged.
data Visit { goal: Size, place: Int, held_from: Size }

pub type Returns {
  places: Map<(Text, Text), Int> = Map(),
  goals: Map<Goal, Size> = Map(),

  // For each goal, its own place, and all that it has ever handed any of its numbers on to
  // unchanged.
  reached: List<Set<Int>> = [],
  visits: List<Visit> = [],
}

pub fn Returns.new() -> Returns { Returns {} }

// `is_kept` says that the goal's numbers were handed on unchanged.
pub fn Returns.enter(edit self, goal: Goal, is_kept: Bool) {
  place = @places.get_or_insert((goal.set, goal.variant), @places.size)
  index = @goals.get_or_insert(goal, @reached.size)
  if index == @reached.size { @reached.push(Set.of([place])) }
  held_from = if is_kept { @visits[@visits.size - 1].held_from } else { @visits.size }
  @visits.push(Visit { goal: index, place, held_from })
}

// Returns what the current goal's matches depend on: the goal, and the barred places that it
// reaches. Matching it may reach more, so the key has to be asked for again afterward.
pub fn Returns.key(self, edit budget: Budget) -> (Size, List<Int>) fails Problem {
  visit = @visits[@visits.size - 1]
  holders = @visits[visit.held_from..@visits.size - 1]
  budget.spend(holders.size / places_per_step)
  (
    visit.goal,
    holders.map(holder => holder.place).filter(place => @reached[visit.goal].has(place)).sorted(),
  )
}

pub fn Returns.leave(edit self, edit budget: Budget) fails Problem {
  visit = @visits.pop() else panic("a goal is entered before it's left")
  if visit.held_from == @visits.size { return }
  places = @reached[visit.goal].keys()
  budget.spend(places.size / places_per_step)
  @reached[@visits[@visits.size - 1].goal].extend(places)
}
