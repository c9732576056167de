// Looks for branch rules that stand in for many single terms. Finding the fewest is a set-cover
// problem, so this is a greedy search. It only proposes rules, which condense.stet makes exact.
import graph { Graph }
import ./hierarchy { Hierarchy }
import ./rules { Action, Rule }

// The order in which branches are tried. Both go from narrow terms to broad ones.
// - `narrowest_first` finds the fewest rules if no term has several parents.
// - `picked_first` tries branches whose own term was picked before the rest. So "fracture" isn't
//   passed over because "arm disorder" and "leg disorder" have already taken its children.
pub type Order = narrowest_first | picked_first

// Which terms a list is likely to be written under. An author may pick only the terms that are
// recorded, and none of the headings above them.
pub type Headings = picked | above_picked

// Proposes rules for the picked terms. A very deep or tangled hierarchy can take quadratic time, so
// after following `max_links` links, this settles for the branches that it has found.
pub fn propose(
  release: Hierarchy,
  is_picked: [Bool],
  order: Order,
  headings: Headings,
  max_links: Int,
) -> List<Rule> {
  require is_picked.size == release.terms.size

  var search = Search.new(release, is_picked, max_links)
  search.choose_exclusions(headings)
  if order == :picked_first {
    for at in reverse 0..is_picked.size {
      if is_picked[at] { search.try_branch(at) }
    }
  }

  for at in reverse 0..is_picked.size { search.try_branch(at) }
  search.rules()
}

// Proposes the smallest branch that has every picked term, if there is one. `propose` can miss it,
// since by the time that it gets there, other parents of those terms may have taken them.
pub fn propose_enclosing(release: Hierarchy, is_picked: [Bool], max_links: Int) -> List<Rule>? {
  require is_picked.size == release.terms.size

  var search = Search.new(release, is_picked, max_links)
  search.include_all([try search.smallest_enclosing()])
  search.rules()
}

// Proposes the branches that a definition includes, with exclusions that are chosen for just those.
// `propose` has to choose exclusions first, without knowing which of them will be used.
pub fn propose_exclusions(
  release: Hierarchy,
  is_picked: [Bool],
  definition: [Rule],
  max_links: Int,
) -> List<Rule> {
  require is_picked.size == release.terms.size

  var search = Search.new(release, is_picked, max_links)
  search.include_all(branch_tops(release, definition, :include))
  search.rules()
}

fn branch_tops(release: Hierarchy, definition: [Rule], action: Action) -> List<Size> {
  definition.filter_map(rule => {
    if rule.action == action and rule.scope == :branch { release.find(rule.code) } else { none }
  })
}

// What the search knows of one term.
type State {
  is_picked: Bool,
  is_unwanted: Bool,          // Neither it nor anything beneath it is picked.
  excluded_by: Size,          // If it's unwanted, the top of the branch to exclude it with.
  is_included: Bool = false,  // It's in an included branch. This isn't kept for unwanted terms.
  is_excluded: Bool = false,  // It's in an excluded branch.
  rule: Action? = none,       // The branch rule that names it.
  last_walk: Int = 0,
}

fn State.is_heading(self, headings: Headings) -> Bool {
  match headings {
    :picked => @is_picked
    :above_picked => not @is_unwanted
  }
}

type Search {
  release: read Hierarchy,
  parents: Graph,
  children: Graph,
  states: List<State>,
  walk_count: Int = 0,
  links_left: Int,
}

fn links_to_parents(release: Hierarchy) -> Graph {
  Graph.of(release.terms, (links, term) => {
    for parent in term.parents { links.add(parent) }
  })
}

fn Search.new(release: Hierarchy, is_picked: [Bool], max_links: Int) -> Search {
  require is_picked.size == release.terms.size

  holds_picked = release.with_ancestors(is_picked)
  parents = links_to_parents(release)
  children = parents.reversed()
  states = List.filled_by(is_picked.size, at => {
    State { is_picked: is_picked[at], is_unwanted: not holds_picked[at], excluded_by: at }
  })

  Search { release, parents, children, states, links_left: max_links }
}

type Direction = up | down

// Returns the terms that can be reached from `start`, each once, beginning with itself. The walk
// goes on past a term only if `passes` is true of it.
fn Search.walk(
  edit self,
  start: Size,
  direction: Direction,
  passes: fn(State) -> Bool,
) -> List<Size> {
  @walk_count += 1
  @states[start].last_walk = @walk_count
  var reached: List<Size> = [start], done = 0
  while done < reached.size {
    at = reached[done]
    done += 1
    if not passes(@states[at]) { continue }

    neighbors = if direction == :up { @parents.successors(at) } else { @children.successors(at) }
    @links_left -= neighbors.size
    for next in neighbors {
      if @states[next].last_walk != @walk_count {
        @states[next].last_walk = @walk_count
        reached.push(next)
      }
    }
  }

  reached
}

fn Search.was_just_reached(self, at: Size) -> Bool { @states[at].last_walk == @walk_count }

fn Search.positions_where(self, matches: fn(Size) -> Bool) -> List<Size> {
  var found = List<Size>()
  for at in 0..@states.size {
    if matches(at) { found.push(at) }
  }

  found
}

// Chooses the branch to exclude each unwanted term with. That's the one that has the most unwanted
// children of headings, so one rule for "lesion" can take out every pathological fracture. A
// tie goes to the narrower branch, which will take fewer terms of a later release by surprise.
fn Search.choose_exclusions(edit self, headings: Headings) {
  var scores = List.filled(@states.size, 0)
  for at in 0..@states.size {
    if @states[at].is_unwanted
        and @parents.successors(at).any(parent => @states[parent].is_heading(headings)) {
      @add_to_scores(edit scores, at, 1)
    }
  }

  for at in 0..@states.size {
    for parent in @parents.successors(at) {
      candidate = @states[parent].excluded_by
      if @states[parent].is_unwanted and scores[candidate] > scores[@states[at].excluded_by] {
        @states[at].excluded_by = candidate
      }
    }
  }
}

// Includes the branch at `top`, if that takes fewer rules than it replaces.
fn Search.try_branch(edit self, top: Size) {
  if @links_left <= 0 or @states[top].is_unwanted or @states[top].is_included { return }

  reached = @walk(top, :down, state => not state.is_unwanted and not state.is_included)
  if @rules_saved(reached) <= 0 { return }

  for at in reached {
    if @states[at].is_unwanted {
      if not @states[at].is_excluded { _ = @exclude_branch(@states[at].excluded_by) }
    } else {
      @states[at].is_included = true
      @states[at].rule = none
    }
  }

  @states[top].rule = :include
}

// How much shorter the definition would be with one rule for the branch that reached these terms.
fn Search.rules_saved(self, reached: [Size]) -> Int {
  var replaced = 0, excluded_terms = 0, excluded_branches = Set<Size>()
  for at in reached {
    state = @states[at]
    if state.is_unwanted {
      if not state.is_excluded { excluded_branches.add(state.excluded_by) }
    } else if state.is_included {
      if state.rule is not none { replaced += 1 }
    } else if state.is_picked {
      replaced += 1
    } else {
      excluded_terms += 1
    }
  }

  replaced - (1 + excluded_terms + excluded_branches.size)
}

// Returns the top of the smallest branch that has every picked term. If this runs out of links to
// follow, it's the smallest so far.
fn Search.smallest_enclosing(edit self) -> Size? {
  picks = @positions_where(at => @states[at].is_picked)

  // These are tried from narrow to broad, so that none above an enclosing branch has to be
  // measured.
  var candidates = @walk(try picks.first(), :up, _ => true).sorted()
  var encloses = List.filled(@states.size, false)
  var smallest: Size? = none, smallest_size = @states.size + 1
  while @links_left > 0 and candidates.pop() is some(top) {
    if @children.successors(top).any(child => encloses[child]) {
      encloses[top] = true
      continue
    }

    size = @walk(top, :down, _ => true).size
    if picks.first_where(at => not @was_just_reached(at)) is some(missed) {
      _ = @walk(missed, :up, _ => true)
      candidates.retain(at => @was_just_reached(at))
    } else {
      encloses[top] = true
      if size < smallest_size { (smallest, smallest_size) = (top, size) }
    }
  }

  smallest
}

// Includes the branches at `tops`, and excludes the unwanted terms that they'd bring in. That takes
// at most one rule for each such term.
fn Search.include_all(edit self, tops: [Int]) {
  for top in tops { @states[top].rule = :include }

  // A stray is an unwanted term that's brought in. Excluding the highest takes out all the rest.
  is_brought_in = @children.reached(tops)
  is_stray = List.filled_by(@states.size, at => is_brought_in[at] and @states[at].is_unwanted)
  highest =
    @positions_where(at => is_stray[at] and not @parents.successors(at).any(up => is_stray[up]))
  @exclude_together(highest)
  for at in highest {
    if not @states[at].is_excluded { _ = @exclude_branch(at) }
  }
}

// Excludes the branch that has the most of these unwanted terms, then the one that has the most of
// those that are left, and so on while any has several. A tie goes to the narrower branch.
fn Search.exclude_together(edit self, terms: [Size]) {
  // This only shortens a definition, so it may take about as long as reading the release did.
  @links_left = min(@links_left, 30 * (@states.size + @parents.targets.size))

  var is_left = List.filled(@states.size, false), scores = List.filled(@states.size, 0)
  for at in terms {
    is_left[at] = true
    @add_to_scores(edit scores, at, 1)
  }

  // A score only falls, so a branch goes back in the heap if it turns out to have fallen.
  candidates = @positions_where(at => scores[at] > 1).map(at => (scores[at], at))
  var best_first = Heap.of(candidates, (a, b) => a > b)
  while @links_left > 0 and best_first.pop((a, b) => a > b) is some((score, top)) {
    if scores[top] < score {
      if scores[top] > 1 { best_first.push((scores[top], top), (a, b) => a > b) }
      continue
    }

    for at in @exclude_branch(top) {
      if replace(edit is_left[at], false) { @add_to_scores(edit scores, at, -1) }
    }
  }
}

// Changes the score of each branch that could exclude this term, unless the search is out of links.
fn Search.add_to_scores(edit self, edit scores: [Int], at: Size, change: Int) {
  if @links_left <= 0 { return }
  for above in @walk(at, :up, state => state.is_unwanted) {
    if @states[above].is_unwanted { scores[above] += change }
  }
}

// Returns the terms that this excludes, and perhaps some that were excluded already.
fn Search.exclude_branch(edit self, top: Size) -> List<Size> {
  reached = @walk(top, :down, state => not state.is_excluded)
  for at in reached {
    @states[at].is_excluded = true
    @states[at].rule = none
  }

  @states[top].rule = :exclude
  reached
}

fn Search.rules(self) -> List<Rule> {
  var found = List<Rule>()
  for at, state in @states {
    if state.rule is some(action) {
      found.push(Rule { action, scope: :branch, code: @release.terms[at].code })
    }
  }

  found
}

// ## Dropping needless branches

// Returns a definition's branch rules, less those that the rest can do without. An included branch
// is only kept if it alone has some pick beneath its top, since a `term` rule would do for the top.
// This takes linear time, so it has no limit of work.
pub fn needed(release: Hierarchy, is_picked: [Bool], definition: [Rule]) -> List<Rule> {
  require is_picked.size == release.terms.size

  parents = links_to_parents(release)
  children = parents.reversed()
  tops = branch_tops(release, definition, :include)
  var is_picked_beneath = copy is_picked
  for top in tops { is_picked_beneath[top] = false }

  included = needed_tops(parents, children, tops, is_picked_beneath)
  is_included = children.reached(included)
  excluded = needed_tops(parents, children, branch_tops(release, definition, :exclude), is_included)
  kept = Set.of(included + excluded)
  definition.filter(rule => {
    rule.scope == :branch and release.find(rule.code) is some(top) and kept.has(top)
  })
}

// Returns some of these branches, which have all of the flagged terms that any of them has. Each
// has one that none of the others does.
fn needed_tops(parents: Graph, children: Graph, tops: [Int], flags: [Bool]) -> List<Int> {
  // Branches are judged from last to first, so a term's first branch is its last chance.
  var last_chances = List.filled(tops.size, List<Size>())
  for at, first in parents.first_goal(tops) {
    if flags[at] and first is some(index) { last_chances[index].push(at) }
  }

  var kept = List<Int>(), is_covered = List.filled(flags.size, false)
  for index, top in reverse tops {
    if last_chances[index].any(at => not is_covered[at]) {
      kept.push(top)
      is_covered = children.extend_reached(is_covered, [top])
    }
  }

  kept
}
