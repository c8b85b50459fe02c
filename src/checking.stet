// Finds a table's missing names and loops, without spelling anything.
//
// A handoff never makes a magnitude grow, so every row on a loop hands on the very number that it
// was given. Whether a row does that only changes at a few numbers, so trying those is exact.

import graph { Graph }
import ./problem { Link, Loop, Missing, Problem }
import ./rule_set { Number, Table }
import ./template

// Returns the missing names in the order of their lines, and then the loops.
pub fn check(table: Table) -> List<Problem> {
  missing_names(table) + loops(table).map(found => Problem.circular(found))
}

fn missing_names(table: Table) -> List<Problem> {
  var found = Set<(Int, Problem)>()
  for _, set in table.sets {
    for form in set.all_rows().flat_map(row => row.forms()) {
      for to in form.template.handoffs() {
        line = form.line
        if not table.sets.has(to.set) {
          found.add((line, :missing_set(Missing { name: to.set, line })))
        }

        if to.variant is some(name) and not table.variants.has(name) {
          found.add((line, :missing_variant(Missing { name, line })))
        }
      }
    }
  }

  found.keys().sorted_by(((line, _)) => line).map(((_, missing)) => missing)
}

// The same lines usually loop for many numbers and variants, and are reported for the first.
fn loops(table: Table) -> List<Loop> {
  var by_lines = Map<List<Int>, Loop>(), turns_past_int = false
  for group in groups(table) {
    for number in turning_points(table, group) {
      if number > Int.max_value() {
        turns_past_int = true
      } else {
        add_new(edit by_lines, loops_for(table, group, number))
      }
    }
  }

  // The smallest Int's magnitude isn't an Int, so it only gets to the sets that it's handed to.
  if turns_past_int {
    add_new(edit by_lines, loops_for(table, table.sets.keys(), Int.min_value()))
  }

  by_lines.values().sorted_by(found => found.links[0].line)
}

fn add_new(edit by_lines: Map<List<Int>, Loop>, found: [Loop]) {
  for each in found {
    _ = by_lines.get_or_insert(each.links.map(link => link.line).sorted(), each)
  }
}

// Divides the sets into groups that no loop can leave. In most tables each set is alone, which
// saves trying every set at every other set's turning points.
fn groups(table: Table) -> List<List<Text>> {
  var edges = List<(Text, Text)>()
  for name, set in table.sets {
    for row in set.all_rows() {
      for to in row.forms().flat_map(form => form.template.handoffs()) {
        // If a row hands on any number unchanged, it does so with its lowest.
        if table.sets.has(to.set) and row.operand(to.operand, row.start()) == row.start() {
          edges.push((name, to.set))
        }
      }
    }
  }

  // A set that's alone can only loop if it hands on to itself.
  recursive = Set.of(edges.filter(((from, to)) => from == to).map(((from, _)) => from))
  graph.strongly_connected_components(table.sets.keys(), edges)
    .filter(group => group.size > 1 or group.any(name => recursive.has(name)))
}

// Returns the numbers at which the loops can change: where another row takes over, at 1, which is
// the first to have a remainder, and at a divisor, which is the first that isn't its own remainder.
fn turning_points(table: Table, group: [Text]) -> List<Number> {
  var points: List<Number> = [0, 1]
  for name in group {
    set = table.sets[name]
    for row in set.rows {
      points.push(row.start())
      if row.divisor > row.start() { points.push(row.divisor) }
    }

    for row in set.exceptions { points.extend([row.start(), Number(i128(row.start()) + 1)]) }
  }

  points.sort()
  points.dedup()
  points.filter(point => point >= 0)
}

// A set, a variant and a number to spell.
type Node = (Text, Text, Number)

// Returns one loop from each knot of sets and variants that hand this number round. For a negative
// number, those are the knots that its magnitude is handed into.
fn loops_for(table: Table, group: [Text], asked: Number) -> List<Loop> {
  numbers: List<Number> = if asked < 0 { [asked, -asked] } else { [asked] }
  var links = List<Link>(), node_of = Map<Node, Int>(), targets = List<List<Node>>()
  var starts = List<Int>()
  for number in numbers {
    for set in group {
      row = table.sets[set].row_for(number) else continue
      for variant in table.variants {
        form = row.form(variant)
        pieces = form.template.pieces(row.has_remainder(number)) else continue
        unchanged =
          template.handoffs_in(pieces).filter(to => row.operand(to.operand, number) == asked.abs())
        if number == asked { starts.push(links.size) }
        node_of[(set, variant, number)] = links.size
        links.push(Link { set, variant, line: form.line })
        targets.push(
          unchanged.map(to => (to.set, Text(to.variant_from(variant)), Number(asked.abs())))
        )
      }
    }
  }

  handoffs = Graph.of_lists(targets.map(each => each.filter_map(target => node_of.get(target))))

  // allow(slow-guard): The search visits each start anyway.
  is_reached = handoffs.reached(starts)
  var found = List<Loop>(), reported = Set<Int>()
  for node, knot in handoffs.cycles() {
    root = knot else continue
    if reported.has(root) or not is_reached[node] { continue }
    reported.add(root)
    path = handoffs.shortest_path(node, next => next == node) else panic("the node is on a cycle")
    found.push(Loop.new(asked.abs(), path[..path.size - 1].map(step => links[step])))
  }

  found
}
