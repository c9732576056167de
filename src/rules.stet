// A definition is a list of rules, in any order. This module expands one over a hierarchy.
import json { Json }
import sql { Row }
import ./hierarchy { Code, Hierarchy }

pub type Action = include | exclude

// A branch is a term and everything beneath it.
pub type Scope = branch | term

pub data Rule is Json { action: Action, scope: Scope, code: Code }

// ## What a definition means

// Whether the rule names the term at this position, or a branch that it's in by way of any parent.
pub spec fn covers(release: Hierarchy, rule: Rule, at: Int) -> Bool {
  decreases at

  if not 0 <= at < release.terms.size { return false }
  release.terms[at].code == rule.code
    or (rule.scope == :branch
      and any parent in release.terms[at].parents { parent < at and covers(release, rule, parent) })
}

pub spec fn is_covered(release: Hierarchy, rules: [Rule], action: Action, at: Int) -> Bool {
  any rule in rules { rule.action == action and covers(release, rule, at) }
}

pub spec fn is_in_branch(release: Hierarchy, rules: [Rule], action: Action, at: Int) -> Bool {
  any rule in rules {
    rule.action == action and rule.scope == :branch and covers(release, rule, at)
  }
}

pub spec fn is_member(release: Hierarchy, rules: [Rule], at: Int) -> Bool {
  is_covered(release, rules, :include, at) and not is_covered(release, rules, :exclude, at)
}

pub spec fn is_listed(release: Hierarchy, rules: [Rule], code: Str) -> Bool {
  release.find(code) is some(at) and is_member(release, rules, at)
}

// Whether these are the codes that are listed, once each.
pub spec fn are_listed_codes(release: Hierarchy, rules: [Rule], codes: [Text]) -> Bool {
  codes.all_distinct(code => code)
    and every code: Text { codes.has(code) == is_listed(release, rules, code) }
}

// ## Expanding
// A set of terms is a flag for each position in the hierarchy.

// The terms that rules of this action and scope name. A rule whose code is absent names nothing.
fn named(release: Hierarchy, rules: [Rule], action: Action, scope: Scope) -> List<Bool> {
  claim result.size == release.terms.size
  claim every at, term in release.terms {
    result[at] == any rule in rules {
      rule.action == action and rule.scope == scope and rule.code == term.code
    }
  }

  var is_named = List.filled(release.terms.size, false)
  for rule in rules {
    if rule.action == action and rule.scope == scope and release.find(rule.code) is some(at) {
      is_named[at] = true
    }
  }

  is_named
}

// The terms in the branches that rules of this action name.
pub fn in_branches(release: Hierarchy, rules: [Rule], action: Action) -> List<Bool> {
  claim result.size == release.terms.size
  claim every at in 0..result.size { result[at] == is_in_branch(release, rules, action, at) }

  is_top = named(release, rules, action, :branch)
  var is_in = List<Bool>()
  for at, term in release.terms {
    is_in.push(is_top[at] or term.parents.any(parent => is_in[parent]))
  }

  is_in
}

// The terms that rules of this action cover, whether by a branch or by name.
pub fn covered(release: Hierarchy, rules: [Rule], action: Action) -> List<Bool> {
  claim result.size == release.terms.size
  claim every at in 0..result.size { result[at] == is_covered(release, rules, action, at) }

  by_branch = in_branches(release, rules, action)
  by_name = named(release, rules, action, :term)
  List.filled_by(release.terms.size, at => by_branch[at] or by_name[at])
}

// The terms that some rule includes, and that no rule excludes.
pub fn expand(release: Hierarchy, rules: [Rule]) -> List<Bool> {
  claim result.size == release.terms.size
  claim every at in 0..result.size { result[at] == is_member(release, rules, at) }

  is_included = covered(release, rules, :include)
  is_excluded = covered(release, rules, :exclude)
  List.filled_by(release.terms.size, at => is_included[at] and not is_excluded[at])
}

pub data Member is Json, Row { code: Text, name: Text }

// The terms that a definition expands to, once each and in order of their codes.
pub fn members(release: Hierarchy, rules: [Rule]) -> List<Member> {
  claim every code: Text {
    result.any(member => member.code == code) == is_listed(release, rules, code)
  }

  claim every i in 0..result.size {
    every j in 0..i { result[j].code < result[i].code }
  }

  claim every member in result { release.has_term(member.code, member.name) }
  claim result.size == expand(release, rules).count(flag => flag)

  is_in = expand(release, rules)
  var found = List<Member>()
  for at, term in release.terms {
    invariant every member in found { release.find(member.code) is some(done) and done < at }
    invariant found.all_distinct(member => member.code)

    // Each flag gives one member, so counting flags is as good as listing them.
    invariant found.size == is_in[..at].count(flag => flag)

    if is_in[at] { found.push(Member { code: term.code, name: term.name }) }
  }

  found.sort_by(member => member.code[..])
  found
}

// If any path leads down from an excluded branch to a term, that term stays out, whatever its other
// parents and the other rules are.
pub proof fn excluded_stays_out(release: Hierarchy, rules: [Rule], rule: Rule, path: [Size]) {
  require rules.has(rule), rule.action == :exclude, rule.scope == :branch
  require leads_down(release, path), release.terms[path[0]].code == rule.code
  claim not expand(release, rules)[path[path.size - 1]]

  covers_path(release, rule, path, path.size - 1)
}

spec fn leads_down(release: Hierarchy, path: [Size]) -> Bool {
  path.size > 0
    and (every at in path { at < release.terms.size })
    and every step in 1..path.size { release.terms[path[step]].parents.has(path[step - 1]) }
}

proof fn covers_path(release: Hierarchy, rule: Rule, path: [Size], step: Int) {
  require leads_down(release, path), release.terms[path[0]].code == rule.code
  require rule.scope == :branch, 0 <= step < path.size
  claim covers(release, rule, path[step])

  if step > 0 { covers_path(release, rule, path, step - 1) }
}

// ## Comparing definitions

// Rules are in alphabetical order of code, then action, then scope.
pub spec fn Rule.is_before(self, other: Rule) -> Bool {
  if @code != other.code { return @code < other.code }
  if @action != other.action { return @action == :exclude }
  @scope == :branch and other.scope == :term
}

// Whether these are the rules that `other` lacks, once each and in order.
pub spec fn are_only_in(own: [Rule], other: [Rule], found: [Rule]) -> Bool {
  (every rule: Rule { found.has(rule) == (own.has(rule) and not other.has(rule)) })
    and every i in 0..found.size {
      every j in 0..i { found[j].is_before(found[i]) }
    }
}

// Whether this is the index of the first rule of this action that covers the term, or else
// `rules.size`.
pub spec fn is_first_covering(
  release: Hierarchy,
  rules: [Rule],
  action: Action,
  at: Int,
  first: Int,
) -> Bool {
  0 <= first <= rules.size
    and (first == rules.size
      or (rules[first].action == action and covers(release, rules[first], at)))
    and every index in 0..first {
      not (rules[index].action == action and covers(release, rules[index], at))
    }
}

fn Rule.sort_key(self) -> (Str, Bool, Bool) { (@code[..], @action == :include, @scope == :term) }

pub fn only_in(own: [Rule], other: [Rule]) -> List<Rule> {
  claim are_only_in(own, other, result)

  in_other = Set.of(other)
  var found = own.filter(rule => not in_other.has(rule))
  found.sort_by(rule => rule.sort_key())
  found.dedup()
  found
}

// For each term, the index of the first rule of this action and scope that names it, or else
// `rules.size`.
fn first_naming(release: Hierarchy, rules: [Rule], action: Action, scope: Scope) -> List<Size> {
  claim result.size == release.terms.size
  claim every at, term in release.terms {
    result[at] <= rules.size
      and (result[at] == rules.size or rules[result[at]] == Rule { action, scope, code: term.code })
      and every index in 0..result[at] { rules[index] != Rule { action, scope, code: term.code } }
  }

  var first: List<Size> = List.filled(release.terms.size, rules.size)
  for index, rule in reverse rules {
    if rule.action == action and rule.scope == scope and release.find(rule.code) is some(at) {
      first[at] = index
    }
  }

  first
}

// This carries one index down each link, since many terms may be beneath the same many rules.
pub fn first_covering(release: Hierarchy, rules: [Rule], action: Action) -> List<Size> {
  claim result.size == release.terms.size
  claim every at in 0..result.size { is_first_covering(release, rules, action, at, result[at]) }

  by_top = first_naming(release, rules, action, :branch)
  var by_branch = List<Size>()
  for at, term in release.terms {
    invariant by_branch.size == at
    invariant every done in 0..at {
      is_first_branch(release, rules, action, done, by_branch[done])
    }

    var first = by_top[at]
    for index, parent in term.parents {
      invariant first <= by_top[at]
        and every above in term.parents[..index] { first <= by_branch[above] }
      invariant first == rules.size
        or (first < rules.size and is_branch_over(release, rules[first], action, at))

      first = min(first, by_branch[parent])
    }

    by_branch.push(first)
  }

  by_name = first_naming(release, rules, action, :term)
  List.filled_by(release.terms.size, at => min(by_branch[at], by_name[at]))
}

spec fn is_branch_over(release: Hierarchy, rule: Rule, action: Action, at: Int) -> Bool {
  rule.action == action and rule.scope == :branch and covers(release, rule, at)
}

spec fn is_first_branch(
  release: Hierarchy,
  rules: [Rule],
  action: Action,
  at: Int,
  first: Int,
) -> Bool {
  0 <= first <= rules.size
    and (first == rules.size or is_branch_over(release, rules[first], action, at))
    and every index in 0..first { not is_branch_over(release, rules[index], action, at) }
}
