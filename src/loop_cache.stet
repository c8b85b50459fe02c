// Keeps the matches of goals whose numbers may leave a loop by an also line. Those depend on how
// much of the loop a number has already been round.
//
// A *place* is a set in one variant. Handing a goal's numbers back to the place of one of its
// holders would close a loop, so that place is *barred*. Only the barred places that a goal reaches
// can affect its matches. A table without loops has none, and each of its goals is matched once.

import ./matching { Goal, Match, Task, Visit }
import ./problem { Budget, Problem }

// Looking a place up is much less work than trying a row.
const places_per_step = 10

// A goal has `reached` its own place, and all that it has ever handed any of its numbers on to
// unchanged.
data Reach { place: Int, reached: Set<Int> }

// What a goal's matches depend on. `barred` has just the places that it reaches, in order.
data Key { id: Size, barred: List<Int> }

// `goals` is indexed by their ids.
pub type LoopCache {
  places: Map<(Text, Text), Int> = Map(),
  goals: List<Reach> = [],
  matches: Map<Key, List<Match>> = Map(),
}

pub fn LoopCache.new() -> LoopCache { LoopCache {} }

// Goals have to be added in the order of their ids.
pub fn LoopCache.add(edit self, goal: Goal) {
  place = @places.get_or_insert((goal.set, goal.variant), @places.size)
  @goals.push(Reach { place, reached: Set.of([place]) })
}

pub fn LoopCache.recall(edit self, visit: Visit, above: [Task], edit budget: Budget) -> List<Match>?
    fails Problem {
  found: List<Match> = try @matches.get(@key(visit, above, edit budget))
  @pass_up(visit, above, edit budget)
  found
}

// Matching the goal may have reached more places, so its key may not be the one that was missed.
pub fn LoopCache.remember(
  edit self,
  visit: Visit,
  above: [Task],
  take found: List<Match>,
  edit budget: Budget,
) fails Problem {
  @matches[@key(visit, above, edit budget)] = found
  @pass_up(visit, above, edit budget)
}

fn LoopCache.key(self, visit: Visit, above: [Task], edit budget: Budget) -> Key fails Problem {
  holders = visit.holders(above)
  budget.spend(holders.size / places_per_step)
  reached = @goals[visit.id].reached
  var barred = List<Int>()
  for holder in holders {
    place = @goals[holder.visit.id].place
    if reached.has(place) { barred.push(place) }
  }

  barred.sort()
  Key { id: visit.id, barred }
}

// Records that the nearest holder, if there is one, reaches all that the goal does.
fn LoopCache.pass_up(edit self, visit: Visit, above: [Task], edit budget: Budget) fails Problem {
  holder = visit.holders(above).last() else return
  places = @goals[visit.id].reached.keys()
  budget.spend(places.size / places_per_step)
  @goals[holder.visit.id].reached.extend(places)
}
