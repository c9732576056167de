// Turns a hand-picked set of terms into a definition that expands to exactly that set.
import ./branches
import ./hierarchy { Code, Hierarchy }
import ./rules { Action, Rule }

// Each search may follow this many links, which takes about a second.
const search_links = 100_000_000

// Returns a short definition that expands to exactly these codes, or none if one isn't a term.
pub fn of_codes(release: Hierarchy, codes: [Code], prefers_branches: Bool) -> List<Rule>? {
  claim (result is not none) == codes.all(code => release.find(code) is not none)
  claim if result is some(definition) {
    every code: Text {
      rules.is_listed(release, definition, code) == codes.any(each => each == code)
    }
  }

  definition = condense(release, try picked_terms(release, codes))
  if prefers_branches { widened(release, definition) } else { definition }
}

fn picked_terms(release: Hierarchy, codes: [Code]) -> List<Bool>? {
  claim (result is not none) == codes.all(code => release.find(code) is not none)
  claim if result is some(flags) {
    flags.size == release.terms.size
      and every at in 0..flags.size { flags[at] == codes.has(release.terms[at].code) }
  }

  var is_picked = List.filled(release.terms.size, false)
  for code in codes { is_picked[try release.find(code)] = true }

  is_picked
}

fn condense(release: Hierarchy, is_picked: [Bool], max_links: Int = search_links) -> List<Rule> {
  require is_picked.size == release.terms.size
  claim every at in 0..is_picked.size { rules.is_member(release, result, at) == is_picked[at] }

  var shortest = complete(
    release,
    is_picked,
    branches.propose(release, is_picked, :picked_first, :picked, max_links),
  )
  for headings in branches.Headings.all {
    proposed = branches.propose(release, is_picked, :narrowest_first, headings, max_links)
    shortest = shorter(shortest, complete(release, is_picked, proposed))
  }

  if shortest.count(rule => rule.action == :exclude and rule.scope == :branch) > 1 {
    proposed = branches.propose_exclusions(release, is_picked, shortest, max_links)
    shortest = shorter(shortest, complete(release, is_picked, proposed))
  }

  if branches.propose_enclosing(release, is_picked, max_links) is some(proposed) {
    shortest = shorter(shortest, complete(release, is_picked, proposed))
  }

  complete(release, is_picked, branches.needed(release, is_picked, shortest))
}

fn shorter(take first: List<Rule>, take second: List<Rule>) -> List<Rule> {
  if second.size < first.size { second } else { first }
}

// Returns the proposed rules, with a rule for each single term that they get wrong. The definition
// is exact whatever is proposed, so a poor proposal can only make it longer.
fn complete(release: Hierarchy, is_picked: [Bool], proposed: [Rule]) -> List<Rule> {
  require is_picked.size == release.terms.size
  claim every at in 0..is_picked.size { rules.is_member(release, result, at) == is_picked[at] }

  kept = without_harmful_exclusions(release, is_picked, proposed)
  is_included = rules.covered(release, kept, :include)
  is_excluded = rules.covered(release, kept, :exclude)

  var definition = copy kept
  for at, term in release.terms {
    invariant every other in 0..is_picked.size {
      rules.is_covered(release, definition, :include, other)
        == (is_included[other] or (other < at and is_picked[other]))
    }

    invariant every other in 0..is_picked.size {
      rules.is_covered(release, definition, :exclude, other)
        == (is_excluded[other] or (other < at and is_included[other] and not is_picked[other]))
    }

    if is_picked[at] and not is_included[at] {
      definition.push(Rule { action: :include, scope: :term, code: term.code })
    } else if not is_picked[at] and is_included[at] and not is_excluded[at] {
      definition.push(Rule { action: :exclude, scope: :term, code: term.code })
    }
  }

  definition
}

// No rule can bring an excluded term back, so this drops each exclusion above a picked term.
fn without_harmful_exclusions(
  release: Hierarchy,
  is_picked: [Bool],
  proposed: [Rule],
) -> List<Rule> {
  require is_picked.size == release.terms.size
  claim every at in 0..is_picked.size {
    if is_picked[at] { not rules.is_covered(release, result, :exclude, at) }
  }

  holds_picked = release.with_ancestors(is_picked)
  kept = proposed.filter(rule => {
    rule.action == :include or (release.find(rule.code) is some(top) and not holds_picked[top])
  })

  prove every rule in kept {
    every at in 0..is_picked.size {
      if rule.action == :exclude and is_picked[at] { not rules.covers(release, rule, at) }
    }
  } by {
    spares_flagged(release, holds_picked, rule, at)
  }

  kept
}

// A rule whose own term is outside a set that holds all of its ancestors covers none of that set.
proof fn spares_flagged(release: Hierarchy, flags: [Bool], rule: Rule, at: Int) {
  require release.holds_ancestors(flags), 0 <= at < flags.size
  claim if flags[at] and rules.covers(release, rule, at) {
    any top in 0..flags.size { flags[top] and release.terms[top].code == rule.code }
  }

  decreases at

  prove every parent in release.terms[at].parents {
    if flags[parent] and rules.covers(release, rule, parent) {
      any top in 0..flags.size { flags[top] and release.terms[top].code == rule.code }
    }
  } by {
    spares_flagged(release, flags, rule, parent)
  }
}

// ## Preferring branches

// Whether a rule for this branch would bring in a term that the definition doesn't list, or take
// out one that it does.
spec fn moves_a_term(release: Hierarchy, definition: [Rule], branch: Rule) -> Bool {
  any at in 0..release.terms.size {
    rules.covers(release, branch, at) and is_moved_by(release, definition, branch.action, at)
  }
}

spec fn is_moved_by(release: Hierarchy, definition: [Rule], action: Action, at: Int) -> Bool {
  not rules.is_covered(release, definition, :exclude, at)
    and rules.is_covered(release, definition, :include, at) == (action == :exclude)
}

// Whether `wide` has the same rules in the same order, each as a branch unless that moves a term.
spec fn is_widening(release: Hierarchy, plain: [Rule], wide: [Rule]) -> Bool {
  wide.size == plain.size and every index, rule in plain {
    wide[index]
      == if moves_a_term(release, plain, Rule { ..rule, scope: :branch }) {
        rule
      } else {
        Rule { ..rule, scope: :branch }
      }
  }
}

// Preferring branches never adds, drops or reorders a rule, and widens every rule that it can.
pub proof fn only_scopes_differ(release: Hierarchy, codes: [Code]) {
  claim if of_codes(release, codes, false) is some(plain) {
    of_codes(release, codes, true) is some(wide) and is_widening(release, plain, wide)
  }
}

// Makes each rule for a term a rule for its branch, unless that would change which terms are
// listed.
fn widened(release: Hierarchy, definition: [Rule]) -> List<Rule> {
  claim is_widening(release, definition, result)
  claim every at in 0..release.terms.size {
    rules.is_member(release, result, at) == rules.is_member(release, definition, at)
  }

  is_included = rules.covered(release, definition, :include)
  is_excluded = rules.covered(release, definition, :exclude)

  // An exclusion always wins, so only a term that no rule covers can be brought in.
  is_uncovered =
    List.filled_by(release.terms.size, at => not is_included[at] and not is_excluded[at])
  is_listed = List.filled_by(release.terms.size, at => is_included[at] and not is_excluded[at])
  would_bring_in = release.with_ancestors(is_uncovered)
  would_take_out = release.with_ancestors(is_listed)

  prove every rule in definition {
    moves_a_term(release, definition, Rule { ..rule, scope: :branch })
      == (release.find(rule.code) is some(top)
        and if rule.action == :include { would_bring_in[top] } else { would_take_out[top] })
  } by {
    raised_if_holding(release, is_uncovered, would_bring_in, Rule { ..rule, scope: :branch })
    raised_if_holding(release, is_listed, would_take_out, Rule { ..rule, scope: :branch })
  }

  definition.map(rule => {
    would_move = if rule.action == :include { would_bring_in[..] } else { would_take_out[..] }
    if release.find(rule.code) is some(top) and would_move[top] {
      rule
    } else {
      Rule { ..rule, scope: :branch }
    }
  })
}

// If a branch covers a raised term, it covers the flagged term that raised it.
proof fn covers_flagged(release: Hierarchy, flags: [Bool], raised: [Bool], branch: Rule, at: Int) {
  require release.adds_only_parents(flags, raised), branch.scope == :branch, 0 <= at < raised.size
  claim if raised[at] and rules.covers(release, branch, at) {
    any below in 0..flags.size { flags[below] and rules.covers(release, branch, below) }
  }

  decreases raised.size - at

  prove every child, term in release.terms {
    if raised[child] and term.parents.has(at) and rules.covers(release, branch, at) {
      any below in 0..flags.size { flags[below] and rules.covers(release, branch, below) }
    }
  } by {
    covers_flagged(release, flags, raised, branch, child)
  }
}

// A term is raised just if its branch has a flagged term.
proof fn raised_if_holding(release: Hierarchy, flags: [Bool], raised: [Bool], branch: Rule) {
  require release.holds_ancestors(raised), release.adds_only_parents(flags, raised)
  require every at in 0..flags.size { raised[at] or not flags[at] }
  require branch.scope == :branch
  claim (release.find(branch.code) is some(top) and raised[top])
    == any at in 0..flags.size { flags[at] and rules.covers(release, branch, at) }

  if release.find(branch.code) is some(top) { covers_flagged(release, flags, raised, branch, top) }
  prove every at in 0..flags.size {
    if flags[at] and rules.covers(release, branch, at) {
      release.find(branch.code) is some(top) and raised[top]
    }
  } by {
    spares_flagged(release, raised, branch, at)
  }
}
