// What an amendment does to a list, which is to change its release and its rules at once. A term
// is put down to the release if that alone would move it the same way, and otherwise to the rules.
import json { Json }
import ./differences { Cause, Differences, Link, LinkChange, Move }
import ./hierarchy { Hierarchy }
import ./rules { Action, Rule, is_listed }

// `kept_in` and `kept_out` have the terms that the release alone would move, but the amendment
// doesn't.
pub data Effects {
  rules_added: List<Rule>,
  rules_removed: List<Rule>,
  entering: List<Move>,
  leaving: List<Move>,
  links: List<LinkChange>,
  kept_in: List<Move>,
  kept_out: List<Move>,
}

pub Effects is Json

// ## What a report has to say

// Whether only `own` includes the term, or only it excludes it, and this is its first rule to do
// so.
pub spec fn decides(release: Hierarchy, own: [Rule], other: [Rule], at: Int, rule: Rule) -> Bool {
  own.has(rule)
    and rules.covers(release, rule, at)
    and not rules.is_covered(release, other, rule.action, at)
    and every each in own {
      if each.action == rule.action and rules.covers(release, each, at) { not each.is_before(rule) }
    }
}

// Whether only `own` includes the term, or only it excludes it.
pub spec fn has_say(release: Hierarchy, own: [Rule], other: [Rule], at: Int) -> Bool {
  (rules.is_covered(release, own, :include, at)
      and not rules.is_covered(release, other, :include, at))
    or (rules.is_covered(release, own, :exclude, at)
      and not rules.is_covered(release, other, :exclude, at))
}

// Whether the causes are a new rule if the new rules have a say, and then an old rule if the old
// do.
pub spec fn is_by_rules(
  later: Hierarchy,
  old_rules: [Rule],
  new_rules: [Rule],
  code: Str,
  causes: [Cause],
) -> Bool {
  at = later.find(code) else return false
  (is_by_new, is_by_old) =
    (has_say(later, new_rules, old_rules, at), has_say(later, old_rules, new_rules, at))
  (is_by_new or is_by_old)
    and causes.size == (if is_by_new and is_by_old { 2 } else { 1 })
    and (not is_by_new
      or (causes[0] is :rule_added(rule) and decides(later, new_rules, old_rules, at, rule)))
    and (not is_by_old
      or (causes[causes.size - 1] is :rule_removed(rule)
        and decides(later, old_rules, new_rules, at, rule)))
}

// Whether only `here` has the link, and it's to blame for a term that the release moves with the
// old rules, and that the new rules don't move back.
pub spec fn is_responsible(
  here: Hierarchy,
  there: Hierarchy,
  later: Hierarchy,
  old_rules: [Rule],
  new_rules: [Rule],
  link: Link,
) -> Bool {
  any term in here.terms {
    is_listed(here, old_rules, term.code) != is_listed(there, old_rules, term.code)
      and is_listed(later, old_rules, term.code) == is_listed(later, new_rules, term.code)
      and differences.is_to_blame(here, there, old_rules, term.code, link)
  }
}

// ## Comparing

// Compares the old rules on the earlier release with the new rules on the later one.
pub fn of(earlier: Hierarchy, later: Hierarchy, old_rules: [Rule], new_rules: [Rule]) -> Effects {
  claim every code: Text {
    result.entering.any(move => move.code == code)
      == (is_listed(later, new_rules, code) and not is_listed(earlier, old_rules, code))
  }

  claim every code: Text {
    result.leaving.any(move => move.code == code)
      == (is_listed(earlier, old_rules, code) and not is_listed(later, new_rules, code))
  }

  claim every code: Text {
    result.kept_in.any(move => move.code == code)
      == (is_listed(earlier, old_rules, code)
        and is_listed(later, new_rules, code)
        and not is_listed(later, old_rules, code))
  }

  claim every code: Text {
    result.kept_out.any(move => move.code == code)
      == (is_listed(later, old_rules, code)
        and not is_listed(earlier, old_rules, code)
        and not is_listed(later, new_rules, code))
  }

  // A reviewer misses nothing that the release would do, since it either happens or is undone.
  claim every code: Text {
    if is_listed(earlier, old_rules, code) != is_listed(later, old_rules, code) {
      result.entering.any(move => move.code == code)
        or result.leaving.any(move => move.code == code)
        or result.kept_in.any(move => move.code == code)
        or result.kept_out.any(move => move.code == code)
    }
  }

  claim differences.is_tidy(later, result.entering) and differences.is_tidy(earlier, result.leaving)
  claim differences.is_tidy(later, result.kept_in) and differences.is_tidy(later, result.kept_out)
  claim rules.are_only_in(new_rules, old_rules, result.rules_added)
  claim rules.are_only_in(old_rules, new_rules, result.rules_removed)
  claim every move in result.entering {
    if is_listed(later, old_rules, move.code) {
      differences.is_explained(later, earlier, old_rules, :entering, move.code, move.causes)
        and differences.has_every_cause(later, earlier, old_rules, move.code, move.causes)
    } else {
      is_by_rules(later, old_rules, new_rules, move.code, move.causes)
    }
  }

  claim every move in result.leaving {
    if is_listed(later, old_rules, move.code) {
      is_by_rules(later, old_rules, new_rules, move.code, move.causes)
    } else {
      differences.is_explained(earlier, later, old_rules, :leaving, move.code, move.causes)
        and differences.has_every_cause(earlier, later, old_rules, move.code, move.causes)
    }
  }

  claim every move in result.kept_in {
    is_by_rules(later, old_rules, new_rules, move.code, move.causes)
  }

  claim every move in result.kept_out {
    is_by_rules(later, old_rules, new_rules, move.code, move.causes)
  }

  claim every link: Link {
    result.links.has(:link_added(link))
      == is_responsible(later, earlier, later, old_rules, new_rules, link)
  }

  claim every link: Link {
    result.links.has(:link_removed(link))
      == is_responsible(earlier, later, later, old_rules, new_rules, link)
  }

  claim differences.are_in_order(result.links)

  (rules_added, rules_removed) =
    (rules.only_in(new_rules, old_rules), rules.only_in(old_rules, new_rules))
  by_rules = moved_by_rules(later, old_rules, new_rules, rules_added, rules_removed)
  (listed_before, unlisted_before) = split(by_rules, earlier, old_rules)
  (kept_in, taken_out) = split(listed_before, later, new_rules)
  (brought_in, kept_out) = split(unlisted_before, later, new_rules)

  Differences { entering, leaving, links } =
    take moved_by_release(earlier, later, old_rules, new_rules)
  Effects {
    rules_added,
    rules_removed,
    entering: in_order(entering, brought_in),
    leaving: in_order(leaving, renamed(taken_out, earlier)),
    links,
    kept_in: in_order(kept_in, []),
    kept_out: in_order(kept_out, []),
  }
}

// Approving saves no code that the reviewer wasn't shown, and loses none, whatever the rules are.
pub proof fn approval_is_as_shown(
  earlier: Hierarchy,
  later: Hierarchy,
  old_rules: [Rule],
  new_rules: [Rule],
  before: [Text],
  after: [Text],
  code: Text,
) {
  require rules.are_listed_codes(earlier, old_rules, before)
  require rules.are_listed_codes(later, new_rules, after)
  claim of(earlier, later, old_rules, new_rules).entering.any(move => move.code == code)
    == (after.has(code) and not before.has(code))
  claim of(earlier, later, old_rules, new_rules).leaving.any(move => move.code == code)
    == (before.has(code) and not after.has(code))
}

// The differences that the release alone would make, less those that the new rules undo.
fn moved_by_release(
  earlier: Hierarchy,
  later: Hierarchy,
  old_rules: [Rule],
  new_rules: [Rule],
) -> Differences {
  claim every code: Text {
    result.entering.any(move => move.code == code)
      == (is_listed(later, new_rules, code)
        and is_listed(later, old_rules, code)
        and not is_listed(earlier, old_rules, code))
  }

  claim every code: Text {
    result.leaving.any(move => move.code == code)
      == (is_listed(earlier, old_rules, code)
        and not is_listed(later, old_rules, code)
        and not is_listed(later, new_rules, code))
  }

  claim result.entering.all_distinct(move => move.code)
    and result.leaving.all_distinct(move => move.code)
  claim every move in result.entering {
    later.has_term(move.code, move.name)
      and differences.is_explained(later, earlier, old_rules, :entering, move.code, move.causes)
      and differences.has_every_cause(later, earlier, old_rules, move.code, move.causes)
  }

  claim every move in result.leaving {
    earlier.has_term(move.code, move.name)
      and differences.is_explained(earlier, later, old_rules, :leaving, move.code, move.causes)
      and differences.has_every_cause(earlier, later, old_rules, move.code, move.causes)
  }

  claim every link: Link {
    result.links.has(:link_added(link))
      == is_responsible(later, earlier, later, old_rules, new_rules, link)
  }

  claim every link: Link {
    result.links.has(:link_removed(link))
      == is_responsible(earlier, later, later, old_rules, new_rules, link)
  }

  claim differences.are_in_order(result.links)

  (entering, _) = split(differences.moves(later, earlier, old_rules, :entering), later, new_rules)
  (_, leaving) = split(differences.moves(earlier, later, old_rules, :leaving), later, new_rules)
  links = differences.links_for(earlier, later, old_rules, entering, leaving)
  Differences { entering, leaving, links }
}

// The terms of one release that are listed by the old rules or the new, but not by both.
fn moved_by_rules(
  release: Hierarchy,
  old_rules: [Rule],
  new_rules: [Rule],
  added: [Rule],
  removed: [Rule],
) -> List<Move> {
  from release
  proved require rules.are_only_in(new_rules, old_rules, added)
  proved require rules.are_only_in(old_rules, new_rules, removed)
  claim every code: Text {
    result.any(move => move.code == code)
      == (is_listed(release, old_rules, code) != is_listed(release, new_rules, code))
  }

  claim result.all_distinct(move => move.code)
  claim every move in result {
    release.has_term(move.code, move.name)
      and is_by_rules(release, old_rules, new_rules, move.code, move.causes)
  }

  (by_old, by_new) = (rules.expand(release, old_rules), rules.expand(release, new_rules))
  first_added = deciding(release, added, old_rules)
  first_removed = deciding(release, removed, new_rules)

  var found = List<Move>()
  for at, term in release.terms {
    invariant every move in found {
      release.find(move.code) is some(done) and done < at and release.has_term(move.code, move.name)
    }

    invariant every done in 0..at {
      found.any(move => move.code == release.terms[done].code) == (by_old[done] != by_new[done])
    }

    invariant every move in found {
      is_by_rules(release, old_rules, new_rules, move.code, move.causes)
    }

    if by_old[at] == by_new[at] { continue }

    prove if first_added[at] is some(index) {
      decides(release, new_rules, old_rules, at, added[index])
    }

    prove if first_removed[at] is some(index) {
      decides(release, old_rules, new_rules, at, removed[index])
    }

    prove (first_added[at] is not none) == has_say(release, new_rules, old_rules, at)
    prove (first_removed[at] is not none) == has_say(release, old_rules, new_rules, at)

    var causes = List<Cause>()
    if first_added[at] is some(index) { causes.push(:rule_added(added[index])) }
    if first_removed[at] is some(index) { causes.push(:rule_removed(removed[index])) }
    prove is_by_rules(release, old_rules, new_rules, term.code, causes)
    found.push(Move { code: term.code, name: term.name, causes })
  }

  found
}

// For each term, the first of `own` that includes it if no rule of `other` does, or likewise that
// excludes it. A term that has both is listed by neither definition.
fn deciding(release: Hierarchy, own: [Rule], other: [Rule]) -> List<Size?> {
  claim result.size == release.terms.size
  claim every at in 0..result.size {
    match result[at] {
      some(index) => index < own.size
        and rules.is_first_covering(release, own, own[index].action, at, index)
        and not rules.is_covered(release, other, own[index].action, at)
      none => not has_say(release, own, other, at)
    }
  }

  including = first_alone(release, own, other, :include)
  excluding = first_alone(release, own, other, :exclude)
  List.filled_by(release.terms.size, at => including[at] else excluding[at])
}

fn first_alone(release: Hierarchy, own: [Rule], other: [Rule], action: Action) -> List<Size?> {
  first = rules.first_covering(release, own, action)
  is_covered_by_other = rules.covered(release, other, action)
  List.filled_by(release.terms.size, at => {
    if first[at] < own.size and not is_covered_by_other[at] { some(first[at]) } else { none }
  })
}

// ## Lists of moves

// Returns the moves of the terms that a definition lists, and then the rest.
fn split(
  take moves: List<Move>,
  release: Hierarchy,
  definition: [Rule],
) -> (List<Move>, List<Move>) {
  from moves
  proved require moves.all_distinct(move => move.code)
  claim result.0 == (old moves).filter(move => is_listed(release, definition, move.code))
  claim result.1 == (old moves).filter(move => not is_listed(release, definition, move.code))
  claim result.0.all_distinct(move => move.code) and result.1.all_distinct(move => move.code)

  is_in = rules.expand(release, definition)
  var listed = List<Move>(), unlisted = List<Move>()
  for move in take moves {
    if release.find(move.code) is some(at) and is_in[at] {
      listed.push(move)
    } else {
      unlisted.push(move)
    }
  }

  (listed, unlisted)
}

// Gives each term the name that it has in this release.
fn renamed(take moves: List<Move>, release: Hierarchy) -> List<Move> {
  proved require every move in moves { release.find(move.code) is not none }
  claim result.size == old moves.size
  claim every at, move in result {
    move.code == old moves[at].code
      and move.causes == old moves[at].causes
      and release.has_term(move.code, move.name)
  }

  for edit move in moves {
    at = release.find(move.code) else panic("the release has each of these terms")
    move.name = release.terms[at].name
  }

  moves
}

fn in_order(take first: List<Move>, take second: List<Move>) -> List<Move> {
  proved require first.all_distinct(move => move.code), second.all_distinct(move => move.code)
  proved require every a in first {
    every b in second { a.code != b.code }
  }

  claim every move in result { (old first).has(move) or (old second).has(move) }
  claim every move in old first { result.has(move) }
  claim every move in old second { result.has(move) }
  claim every i in 0..result.size {
    every j in 0..i { result[j].code < result[i].code }
  }

  first.append(second)
  first.sort_by(move => move.code[..])
  first
}
