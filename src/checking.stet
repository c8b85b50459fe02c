// Finds a table's missing names and loops, without spelling anything.
//
// A handoff never makes a magnitude grow, so every row on a loop hands on the very number that it
// was given. Whether a row does that only changes at a few numbers, so trying those is exact.

import graph { Graph }
import ./problem { Budget, Link, Loop, Missing, Problem }
import ./rule_set { Number, Row, Table }
import ./template { Handoff }

// A link that's listed takes about as much memory as ten nodes of a graph.
const steps_per_link = 10

// The same lines usually loop for many numbers and variants, and are reported for the first.
type LoopsByLines = Map<List<Int>, Loop>

// Returns the missing names in the order of their lines, and then the loops. If the search for
// loops ran out of steps, that comes last.
pub fn check(table: Table, max_steps: Int) -> List<Problem> {
  var by_lines = LoopsByLines(), budget = Budget.new(max_steps), unfinished = List<Problem>()
  find_loops(table, edit by_lines, edit budget) catch limit { unfinished.push(limit) }
  loops = by_lines.values().sorted_by(found => found.links[0].line)
  missing_names(table) + loops.map(found => Problem.circular(found)) + unfinished
}

fn missing_names(table: Table) -> List<Problem> {
  var found = Set<(Int, Problem)>()
  for _, set in table.sets {
    for form in with_also_lines(table, set.all_rows()).flat_map(row => row.forms()) {
      for to in form.template.handoffs() {
        line = form.line
        if not table.sets.has(to.set) {
          found.add((line, :missing_set(Missing { name: to.set, line })))
        }

        if to.variant is some(name) and not table.variants.has(name) {
          found.add((line, :missing_variant(Missing { name, line })))
        }
      }
    }
  }

  found.keys().sorted_by(((line, _)) => line).map(((_, missing)) => missing)
}

fn with_also_lines(table: Table, take rows: List<Row>) -> List<Row> {
  if table.also.is_empty() { return rows }
  var others = List<Row>()
  for row in rows {
    for form in row.forms() { others.extend(table.also_for(form)) }
  }

  rows.append(others)
  rows
}

fn find_loops(table: Table, edit by_lines: LoopsByLines, edit budget: Budget) fails Problem {
  var turns_past_int = false
  for group in groups(table) {
    nodes = Nodes { table, sets: Set.of(group) }
    for number in turning_points(table, group) {
      if number > Int.max_value() {
        turns_past_int = true
      } else {
        nodes.add_loops(number, nodes.handoffs(number, edit budget), edit by_lines, edit budget)
      }
    }
  }

  // The smallest Int's magnitude isn't an Int, so it only gets to the sets that it's handed to.
  if turns_past_int {
    nodes = Nodes { table, sets: Set.of(table.sets.keys()) }
    entries = nodes.handoffs(Int.min_value(), edit budget).targets.map(node => Int(node))
    handoffs = nodes.handoffs(1 << 63, edit budget)

    // allow(slow-guard): The search visits each entry anyway.
    is_reached = handoffs.reached(entries)
    reached = handoffs.filter_edges((from, _) => is_reached[from])
    nodes.add_loops(1 << 63, reached, edit by_lines, edit budget)
  }
}

// Divides the sets into groups that no loop can leave. In most tables each set is alone, which
// saves trying every set at every other set's turning points.
fn groups(table: Table) -> List<List<Text>> {
  var edges = List<(Text, Text)>()
  for name, set in table.sets {
    for row in with_also_lines(table, set.all_rows()) {
      for to in row.forms().flat_map(form => form.template.handoffs()) {
        // If a row hands on any number unchanged, it does so with its lowest.
        if table.sets.has(to.set) and row.operand(to.operand, row.start()) == row.start() {
          edges.push((name, to.set))
        }
      }
    }
  }

  // A set that's alone can only loop if it hands on to itself.
  recursive = Set.of(edges.filter(((from, to)) => from == to).map(((from, _)) => from))
  graph.strongly_connected_components(table.sets.keys(), edges)
    .filter(group => group.size > 1 or group.any(name => recursive.has(name)))
}

// Returns the numbers at which the loops can change: where another row takes over, at 1, which is
// the first to have a remainder, and at a divisor, which is the first that isn't its own remainder.
fn turning_points(table: Table, group: [Text]) -> List<Number> {
  var points: List<Number> = [0, 1]
  for name in group {
    set = table.sets[name]
    for row in with_also_lines(table, set.rows) {
      points.push(row.start())
      if row.divisor > row.start() { points.push(row.divisor) }
    }

    for row in set.exceptions { points.extend([row.start(), Number(i128(row.start()) + 1)]) }
  }

  points.sort()
  points.dedup()
  points.filter(point => point >= 0)
}

// Numbers the nodes of a graph, which has one for each of these sets in each variant.
type Nodes { table: read Table, sets: Set<Text> }

fn Nodes.find(self, set: Str, variant: Str) -> Int? {
  (try @sets.position(set)) * @table.variants.size + (try @table.variants.position(variant))
}

fn Nodes.set(self, node: Int) -> Str { @sets.key_at(node / @table.variants.size) }

fn Nodes.variant(self, node: Int) -> Str { @table.variants.key_at(node % @table.variants.size) }

// Returns the line of the first wording by which one node hands the number to the next.
fn Nodes.line(self, node: Int, next: Int, number: Number) -> Int {
  row = @table.sets[@set(node)].row_for(number) else panic("only a row can hand a number on")
  variant = @variant(node)
  form = row.form(variant)
  others = @table.also_for(form)
  if others.is_empty() or @hands_to(row, variant, number, next) { return form.line }
  others.first_where(other => @hands_to(other, variant, number, next))?.plain.line
    else panic("one of a node's wordings made each of its edges")
}

fn Nodes.hands_to(self, row: Row, variant: Str, number: Number, next: Int) -> Bool {
  pieces = row.form(variant).template.pieces(row.has_remainder(number)) else return false
  pieces.any(piece => piece is :handoff(to) and @target(row, variant, number, to) == next)
}

// Returns the node that a handoff leads to, if it keeps the number's magnitude.
fn Nodes.target(self, row: Row, variant: Str, number: Number, to: Handoff) -> Int? {
  if row.operand(to.operand, number) != number.abs() { return none }
  @find(to.set, to.variant_from(variant))
}

// Returns the graph of the handoffs that keep this number's magnitude.
fn Nodes.handoffs(self, number: Number, edit budget: Budget) -> Graph fails Problem {
  var handoffs = Graph.new()
  for set in @sets {
    governing = @table.sets[set].row_for(number)
    for variant in @table.variants {
      budget.spend()
      if governing is some(row) {
        @add_edges(row, variant, number, edit handoffs, edit budget)
        for other in @table.also_for(row.form(variant)) {
          budget.spend()
          @add_edges(other, variant, number, edit handoffs, edit budget)
        }
      }

      handoffs.end_node()
    }
  }

  handoffs
}

fn Nodes.add_edges(
  self,
  row: Row,
  variant: Str,
  number: Number,
  edit handoffs: Graph,
  edit budget: Budget,
) fails Problem {
  pieces = row.form(variant).template.pieces(row.has_remainder(number)) else return
  for piece in pieces {
    :handoff(to) = piece else continue
    budget.spend()
    if @target(row, variant, number, to) is some(next) { handoffs.add(next) }
  }
}

// Adds one loop from each knot of sets and variants that hand this number round.
fn Nodes.add_loops(
  self,
  number: Number,
  handoffs: Graph,
  edit by_lines: LoopsByLines,
  edit budget: Budget,
) fails Problem {
  knots = handoffs.cycles()

  // Otherwise the search of each knot could go through all that lies beyond it.
  inside = handoffs.filter_edges((from, edge) => knots[from] == knots[edge.target])
  var reported = Set<Int>()
  for node, knot in knots {
    root = knot else continue
    if not reported.add(root) { continue }
    path = inside.shortest_path(node, next => next == node) else panic("the node is on a cycle")
    lines = List.filled_by(path.size - 1, at => @line(path[at], path[at + 1], number))
    sorted_lines = lines.sorted()
    if by_lines.has(sorted_lines) { continue }
    budget.spend(steps_per_link * lines.size)
    links = List.filled_by(lines.size, at => {
      Link { set: @set(path[at]), variant: @variant(path[at]), line: lines[at] }
    })

    by_lines[sorted_lines] = Loop.new(number, links)
  }
}
