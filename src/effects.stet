// What an amendment does to a list, which is to change its release and its rules at once. A term
// is put down to the release if that alone would move it the same way, and otherwise to the rules.
import json { Json }
import ./differences { Cause, LinkChange, Move }
import ./hierarchy { Hierarchy }
import ./rules { Action, Rule }

// `kept_in` and `kept_out` have the terms that the release alone would move, but the amendment
// doesn't.
pub data Effects {
  rules_added: List<Rule>,
  rules_removed: List<Rule>,
  entering: List<Move>,
  leaving: List<Move>,
  links: List<LinkChange>,
  kept_in: List<Move>,
  kept_out: List<Move>,
}

pub Effects is Json

// ## Comparing

// Compares the old rules on the earlier release with the new rules on the later one.
pub fn of(earlier: Hierarchy, later: Hierarchy, old_rules: [Rule], new_rules: [Rule]) -> Effects {
  (before, after) = (rules.expand(earlier, old_rules), rules.expand(later, new_rules))

  var entering = differences.moves(later, earlier, old_rules, :entering)
  entering.retain(move => is_flagged(later, after, move.code))
  var leaving = differences.moves(earlier, later, old_rules, :leaving)
  leaving.retain(move => not is_flagged(later, after, move.code))
  links = differences.links_for(earlier, later, old_rules, entering, leaving)

  (rules_added, rules_removed) =
    (rules.only_in(new_rules, old_rules), rules.only_in(old_rules, new_rules))
  var kept_in = List<Move>(), kept_out = List<Move>()
  for move in take moved_by_rules(later, old_rules, new_rules, rules_added, rules_removed) {
    is_listed_after = is_flagged(later, after, move.code)
    if earlier.find(move.code) is some(at) and before[at] {
      if is_listed_after {
        kept_in.push(move)
      } else {
        leaving.push(Move { ..move, name: earlier.terms[at].name })
      }
    } else if is_listed_after {
      entering.push(move)
    } else {
      kept_out.push(move)
    }
  }

  Effects {
    rules_added,
    rules_removed,
    entering: in_order(entering),
    leaving: in_order(leaving),
    links,
    kept_in: in_order(kept_in),
    kept_out: in_order(kept_out),
  }
}

fn is_flagged(release: Hierarchy, flags: [Bool], code: Str) -> Bool {
  release.find(code) is some(at) and flags[at]
}

fn in_order(take moves: List<Move>) -> List<Move> {
  moves.sort_by(move => move.code[..])
  moves
}

// The terms of one release that are listed by the old rules or the new, but not by both.
fn moved_by_rules(
  release: Hierarchy,
  old_rules: [Rule],
  new_rules: [Rule],
  added: [Rule],
  removed: [Rule],
) -> List<Move> {
  from release

  (by_old, by_new) = (rules.expand(release, old_rules), rules.expand(release, new_rules))
  first_added = deciding(release, added, old_rules)
  first_removed = deciding(release, removed, new_rules)

  var found = List<Move>()
  for at, term in release.terms {
    if by_old[at] == by_new[at] { continue }

    var causes = List<Cause>()
    if first_added[at] is some(index) { causes.push(:rule_added(added[index])) }
    if first_removed[at] is some(index) { causes.push(:rule_removed(removed[index])) }
    found.push(Move { code: term.code, name: term.name, causes })
  }

  found
}

// For each term, the first of `own` that includes it if no rule of `other` does, or likewise that
// excludes it. A term that has both is listed by neither definition.
fn deciding(release: Hierarchy, own: [Rule], other: [Rule]) -> List<Size?> {
  including = first_alone(release, own, other, :include)
  excluding = first_alone(release, own, other, :exclude)
  List.filled_by(release.terms.size, at => including[at] else excluding[at])
}

fn first_alone(release: Hierarchy, own: [Rule], other: [Rule], action: Action) -> List<Size?> {
  first = rules.first_covering(release, own, action)
  is_covered_by_other = rules.covered(release, other, action)
  List.filled_by(release.terms.size, at => {
    if first[at] < own.size and not is_covered_by_other[at] { some(first[at]) } else { none }
  })
}
