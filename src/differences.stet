// What a later release does to a list: which terms enter, which leave, and why.
// The results borrow their text from the releases, since a report may repeat a code millions of
// times.
import json { Json }
import ./hierarchy { Hierarchy }
import ./rules { Action, Rule, is_listed }

// A link that only one of two releases has. There it leads into a branch that a rule includes or
// excludes, and `action` says which.
pub data Link { child: Str, parent: Str, action: Action }

// Only an amendment's report has rules among its causes.
pub type Cause =
  | link_added(Link)
  | link_removed(Link)
  | term_added
  | term_removed
  | rule_added(Rule)
  | rule_removed(Rule)

pub type LinkChange = link_added(Link) | link_removed(Link)

// A term that enters a list, or leaves it.
pub data Move { code: Str, name: Str, causes: List<Cause> }

// A term's causes may leave out a link that's responsible, but `links` has them all.
pub data Differences { entering: List<Move>, leaving: List<Move>, links: List<LinkChange> }

pub Cause is Json { tag = :member("change") }
pub LinkChange is Json { tag = :member("change") }
pub Move is Json

// ## What a report has to say

// Whether a path leads up from the term at `at` to `top`, by links that both releases have.
pub spec fn keeps_path(here: Hierarchy, there: Hierarchy, at: Int, top: Str) -> Bool {
  decreases at

  if not 0 <= at < here.terms.size { return false }
  here.terms[at].code == top or any parent in here.terms[at].parents {
    parent < at
      and there.has_link(here.terms[at].code, here.terms[parent].code)
      and keeps_path(here, there, parent, top)
  }
}

// Whether only `here` has the link, and it's the first such link on a path from the term at `at` up
// to a rule's branch.
pub spec fn is_cut(
  here: Hierarchy,
  there: Hierarchy,
  definition: [Rule],
  at: Int,
  link: Link,
) -> Bool {
  here.has_link(link.child, link.parent)
    and not there.has_link(link.child, link.parent)
    and keeps_path(here, there, at, link.child)
    and here.find(link.parent) is some(parent)
    and rules.is_in_branch(here, definition, link.action, parent)
}

// Whether the link is a cut that matters: without it, `there` has no other way to include the term,
// or to exclude it.
pub spec fn is_to_blame(
  here: Hierarchy,
  there: Hierarchy,
  definition: [Rule],
  code: Str,
  link: Link,
) -> Bool {
  here.find(code) is some(at)
    and is_cut(here, there, definition, at, link)
    and not (there.find(code) is some(other)
      and rules.is_covered(there, definition, link.action, other))
}

// A term enters by being new, by gaining an included branch, or by losing an excluded one.
pub spec fn brings_in(
  earlier: Hierarchy,
  later: Hierarchy,
  definition: [Rule],
  code: Str,
  cause: Cause,
) -> Bool {
  match cause {
    :link_added(link) =>
      link.action == :include and is_to_blame(later, earlier, definition, code, link)
    :link_removed(link) =>
      link.action == :exclude and is_to_blame(earlier, later, definition, code, link)
    :term_added => earlier.find(code) is none and later.find(code) is not none
    :term_removed | :rule_added(_) | :rule_removed(_) => false
  }
}

// A term leaves by being retired, by losing an included branch, or by gaining an excluded one.
pub spec fn takes_out(
  earlier: Hierarchy,
  later: Hierarchy,
  definition: [Rule],
  code: Str,
  cause: Cause,
) -> Bool {
  match cause {
    :link_added(link) =>
      link.action == :exclude and is_to_blame(later, earlier, definition, code, link)
    :link_removed(link) =>
      link.action == :include and is_to_blame(earlier, later, definition, code, link)
    :term_added | :rule_added(_) | :rule_removed(_) => false
    :term_removed => earlier.find(code) is not none and later.find(code) is none
  }
}

// Whether the link is the one from `at` to its parent, or if that's unchanged, a cut above it.
pub spec fn is_by_parent(
  here: Hierarchy,
  there: Hierarchy,
  definition: [Rule],
  at: Int,
  parent: Int,
  link: Link,
) -> Bool {
  if not (0 <= at < here.terms.size and 0 <= parent < here.terms.size) { return false }
  if there.has_link(here.terms[at].code, here.terms[parent].code) {
    is_cut(here, there, definition, parent, link)
  } else {
    link.child == here.terms[at].code and link.parent == here.terms[parent].code
  }
}

// If only `here` includes the term, or only it excludes it, each parent that does so has a link.
pub spec fn blames_each_parent(
  here: Hierarchy,
  there: Hierarchy,
  definition: [Rule],
  action: Action,
  code: Str,
  causes: [Cause],
) -> Bool {
  at = here.find(code) else return true
  (there.find(code) is some(other) and rules.is_covered(there, definition, action, other))
    or every parent in here.terms[at].parents {
      if rules.is_in_branch(here, definition, action, parent) {
        any cause in causes {
          cause is :link_added(link) | :link_removed(link)
            and link.action == action
            and is_by_parent(here, there, definition, at, parent, link)
        }
      }
    }
}

// Whether nothing is left out of the reasons why the term is listed in `inside` and not `outside`.
pub spec fn has_every_cause(
  inside: Hierarchy,
  outside: Hierarchy,
  definition: [Rule],
  code: Str,
  causes: [Cause],
) -> Bool {
  (outside.find(code) is not none or any cause in causes { cause is :term_added | :term_removed })
    and blames_each_parent(inside, outside, definition, :include, code, causes)
    and blames_each_parent(outside, inside, definition, :exclude, code, causes)
}

// Whether no code is repeated or out of order, and each has the name that this release gives it.
pub spec fn is_tidy(release: Hierarchy, moves: [Move]) -> Bool {
  (every i in 0..moves.size {
    every j in 0..i { moves[j].code < moves[i].code }
  }) and every move in moves { release.has_term(move.code, move.name) }
}

// Whether only `here` has the link, and it's to blame for some term that enters or leaves.
pub spec fn is_responsible(
  here: Hierarchy,
  there: Hierarchy,
  definition: [Rule],
  link: Link,
) -> Bool {
  any term in here.terms {
    is_listed(here, definition, term.code) != is_listed(there, definition, term.code)
      and is_to_blame(here, there, definition, term.code, link)
  }
}

// Whether the links are in order of child and then parent, and no two have the same of both.
pub spec fn are_in_order(links: [LinkChange]) -> Bool {
  every i in 0..links.size {
    every j in 0..i { links[j].ends() < links[i].ends() }
  }
}

spec fn LinkChange.ends(self) -> (Str, Str) {
  match self {
    :link_added(link) | :link_removed(link) => (link.child, link.parent)
  }
}

// ## Comparing

// Returns the terms that enter and leave, and the links responsible, once each and in order of
// their codes.
pub fn compare(earlier: Hierarchy, later: Hierarchy, definition: [Rule]) -> Differences {
  claim every code: Text {
    result.entering.any(move => move.code == code)
      == (is_listed(later, definition, code) and not is_listed(earlier, definition, code))
  }

  claim every code: Text {
    result.leaving.any(move => move.code == code)
      == (is_listed(earlier, definition, code) and not is_listed(later, definition, code))
  }

  claim is_tidy(later, result.entering) and is_tidy(earlier, result.leaving)
  claim every move in result.entering {
    move.causes.size > 0
      and every cause in move.causes { brings_in(earlier, later, definition, move.code, cause) }
  }

  claim every move in result.leaving {
    move.causes.size > 0
      and every cause in move.causes { takes_out(earlier, later, definition, move.code, cause) }
  }

  claim every move in result.entering {
    has_every_cause(later, earlier, definition, move.code, move.causes)
  }

  claim every move in result.leaving {
    has_every_cause(earlier, later, definition, move.code, move.causes)
  }

  claim every link: Link {
    result.links.has(:link_added(link)) == is_responsible(later, earlier, definition, link)
  }

  claim every link: Link {
    result.links.has(:link_removed(link)) == is_responsible(earlier, later, definition, link)
  }

  claim are_in_order(result.links)

  entering = moves(later, earlier, definition, :entering)
  leaving = moves(earlier, later, definition, :leaving)
  links = links_for(earlier, later, definition, entering, leaving)
  Differences { entering, leaving, links }
}

pub type Way = entering | leaving

// The terms that are listed in `inside` and not in `outside`. Such a term is missing from
// `outside`, or has no path to an included branch there, or has one to an excluded branch.
pub fn moves(inside: Hierarchy, outside: Hierarchy, definition: [Rule], way: Way) -> List<Move> {
  claim every code: Text {
    result.any(move => move.code == code)
      == (is_listed(inside, definition, code) and not is_listed(outside, definition, code))
  }

  claim is_tidy(inside, result)
  claim every move in result {
    is_explained(inside, outside, definition, way, move.code, move.causes)
  }

  claim every move in result {
    has_every_cause(inside, outside, definition, move.code, move.causes)
  }

  is_inside = rules.expand(inside, definition)
  is_outside = rules.expand(outside, definition)
  is_included_outside = rules.covered(outside, definition, :include)
  including = cuts(inside, outside, definition, :include)
  excluding = cuts(outside, inside, definition, :exclude)

  var found = List<Move>()
  for at, term in inside.terms {
    invariant every move in found {
      inside.find(move.code) is some(done) and done < at and inside.has_term(move.code, move.name)
    }

    invariant found.all_distinct(move => move.code)
    invariant every move in found {
      is_explained(inside, outside, definition, way, move.code, move.causes)
    }

    invariant every move in found {
      has_every_cause(inside, outside, definition, move.code, move.causes)
    }

    if not is_inside[at] { continue }
    causes: List<Cause> = match outside.find(term.code) {
      none => [way.of_term()] + including[at].map(link => way.of_inside(link))
      some(other) if is_outside[other] => continue
      some(other) if is_included_outside[other] =>
        excluding[other].map(link => way.of_outside(link))
      some(other) => including[at].map(link => way.of_inside(link))
        + excluding[other].map(link => way.of_outside(link))
    }

    prove causes.size > 0

    // A cut to an included branch matters only if the outside doesn't include the term anyway.
    prove if not (outside.find(term.code) is some(other) and is_included_outside[other]) {
      every link in including[at] {
        link.action == :include and is_to_blame(inside, outside, definition, term.code, link)
      }
    }

    // The inside doesn't exclude the term at all, so each cut to an excluded branch matters.
    prove if outside.find(term.code) is some(other) {
      every link in excluding[other] {
        link.action == :exclude and is_to_blame(outside, inside, definition, term.code, link)
      }
    }

    prove blames_each_parent(inside, outside, definition, :include, term.code, causes)
    found.push(Move { code: term.code, name: term.name, causes })
  }

  found.sort_by(move => move.code[..])
  found
}

pub spec fn is_explained(
  inside: Hierarchy,
  outside: Hierarchy,
  definition: [Rule],
  way: Way,
  code: Str,
  causes: [Cause],
) -> Bool {
  causes.size > 0 and every cause in causes {
    match way {
      :entering => brings_in(outside, inside, definition, code, cause)
      :leaving => takes_out(inside, outside, definition, code, cause)
    }
  }
}

// The cause when only the inside has a term, when only it has a link, and when only the outside
// has.
fn Way.of_term(self) -> Cause {
  if self == :entering { :term_added } else { :term_removed }
}

fn Way.of_inside(self, link: Link) -> Cause {
  if self == :entering { :link_added(link) } else { :link_removed(link) }
}

fn Way.of_outside(self, link: Link) -> Cause {
  if self == :entering { :link_removed(link) } else { :link_added(link) }
}

// For each term that's in a branch of this action `here` but not `there`, returns the links that
// `there` lacks. Each parent in such a branch gives one: the link to it, or else the nearest above.
fn cuts(here: Hierarchy, there: Hierarchy, definition: [Rule], action: Action) -> List<List<Link>> {
  claim result.size == here.terms.size
  claim every at in 0..result.size { are_cuts(here, there, definition, action, at, result[at]) }
  claim every at in 0..result.size {
    has_every_cut(here, there, definition, action, at, result[at])
  }

  is_in_here = rules.in_branches(here, definition, action)
  is_in_there = rules.in_branches(there, definition, action)
  var all = List<List<Link>>()
  for at, term in here.terms {
    invariant all.size == at
    invariant every done in 0..at { are_cuts(here, there, definition, action, done, all[done]) }
    invariant every done in 0..at {
      has_every_cut(here, there, definition, action, done, all[done])
    }

    var links = List<Link>()
    if is_in_here[at] and not (there.find(term.code) is some(other) and is_in_there[other]) {
      for index, parent in term.parents {
        invariant every link in links {
          link.action == action and is_cut(here, there, definition, at, link)
        }

        invariant if links.is_empty() {
          every earlier in term.parents[..index] { not is_in_here[earlier] }
        }

        invariant every earlier in term.parents[..index] {
          if is_in_here[earlier] {
            any link in links { is_by_parent(here, there, definition, at, earlier, link) }
          }
        }

        if not is_in_here[parent] { continue }
        parent_code = here.terms[parent].code
        if not there.has_link(term.code, parent_code) {
          links.push(Link { child: term.code, parent: parent_code, action })
        } else {
          // `there` kept this link but lost the term, so it lost the parent too.
          prove all[parent].size > 0
          links.push_unique(all[parent][0])
        }
      }
    }

    all.push(links)
  }

  all
}

spec fn are_cuts(
  here: Hierarchy,
  there: Hierarchy,
  definition: [Rule],
  action: Action,
  at: Int,
  links: [Link],
) -> Bool {
  0 <= at < here.terms.size
    and (every link in links {
      link.action == action and is_cut(here, there, definition, at, link)
    })
    and if there.find(here.terms[at].code) is some(other) {
      links.size > 0
        or not rules.is_in_branch(here, definition, action, at)
        or rules.is_in_branch(there, definition, action, other)
    }
}

spec fn has_every_cut(
  here: Hierarchy,
  there: Hierarchy,
  definition: [Rule],
  action: Action,
  at: Int,
  links: [Link],
) -> Bool {
  if not 0 <= at < here.terms.size { return false }
  (there.find(here.terms[at].code) is some(other)
      and rules.is_in_branch(there, definition, action, other))
    or every parent in here.terms[at].parents {
      if rules.is_in_branch(here, definition, action, parent) {
        any link in links { is_by_parent(here, there, definition, at, parent, link) }
      }
    }
}

// ## Finding every link responsible

// Returns the links that are responsible for these terms, which needn't be all of those that move.
pub fn links_for(
  earlier: Hierarchy,
  later: Hierarchy,
  definition: [Rule],
  entering: [Move],
  leaving: [Move],
) -> List<LinkChange> {
  from earlier, later
  proved require are_moves(later, earlier, definition, entering)
  proved require are_moves(earlier, later, definition, leaving)
  claim every link: Link {
    result.has(:link_added(link))
      == (is_blamed(later, earlier, definition, entering, link)
        or is_blamed(later, earlier, definition, leaving, link))
  }

  claim every link: Link {
    result.has(:link_removed(link))
      == (is_blamed(earlier, later, definition, entering, link)
        or is_blamed(earlier, later, definition, leaving, link))
  }

  claim are_in_order(result)

  in_order(
    links_only_in(later, earlier, definition, entering, leaving),
    links_only_in(earlier, later, definition, leaving, entering),
  )
}

spec fn are_moves(
  inside: Hierarchy,
  outside: Hierarchy,
  definition: [Rule],
  moved: [Move],
) -> Bool {
  every move in moved {
    is_listed(inside, definition, move.code) and not is_listed(outside, definition, move.code)
  }
}

// Whether links that have the same child and parent also have the same action.
spec fn have_one_action(links: [Link]) -> Bool {
  every a in links {
    every b in links {
      if a.child == b.child and a.parent == b.parent { a.action == b.action }
    }
  }
}

// The responsible links that only `here` has. They include a term that's only listed here, or
// exclude one that's only listed there.
fn links_only_in(
  here: Hierarchy,
  there: Hierarchy,
  definition: [Rule],
  listed_here: [Move],
  listed_there: [Move],
) -> List<Link> {
  from here
  proved require are_moves(here, there, definition, listed_here)
  proved require are_moves(there, here, definition, listed_there)
  claim every link: Link {
    result.has(link)
      == (is_blamed(here, there, definition, listed_here, link)
        or is_blamed(here, there, definition, listed_there, link))
  }

  claim have_one_action(result)

  prove every at in 0..here.terms.size {
    every link: Link {
      if is_cut(here, there, definition, at, link) {
        rules.is_in_branch(here, definition, link.action, at)
      }
    }
  } by {
    cut_is_in_branch(here, there, definition, at, link)
  }

  blamed(here, there, definition, :include, listed_here)
    + blamed(here, there, definition, :exclude, listed_there)
}

pub spec fn is_blamed(
  here: Hierarchy,
  there: Hierarchy,
  definition: [Rule],
  moved: [Move],
  link: Link,
) -> Bool {
  any move in moved { is_to_blame(here, there, definition, move.code, link) }
}

// Returns the links of this action that are to blame for any of the moved terms. It climbs from all
// of them in one pass, since many terms may be beneath the same many links.
fn blamed(
  here: Hierarchy,
  there: Hierarchy,
  definition: [Rule],
  action: Action,
  moved: [Move],
) -> List<Link> {
  from here
  claim every link: Link {
    result.has(link) == (link.action == action and is_blamed(here, there, definition, moved, link))
  }

  is_covered_there = rules.covered(there, definition, action)
  var is_reached = List.filled(here.terms.size, false)
  for index, move in moved {
    invariant every at, term in here.terms {
      is_reached[at]
        == (moved[..index].any(done => done.code == term.code)
          and not (there.find(term.code) is some(other) and is_covered_there[other]))
    }

    if there.find(move.code) is some(other) and is_covered_there[other] { continue }
    if here.find(move.code) is some(at) { is_reached[at] = true }
  }

  spec is_start = is_reached
  is_in_here = rules.in_branches(here, definition, action)
  var links = List<Link>()
  for at, term in reverse here.terms {
    invariant every each in 0..is_reached.size { is_reached[each] or not is_start[each] }
    invariant every link in links {
      link.action == action and is_blamed(here, there, definition, moved, link)
    }

    invariant every each in 0..is_reached.size {
      if is_reached[each] { blames_cuts(here, there, definition, action, moved, each) }
    }

    invariant every done in at..is_reached.size {
      if is_reached[done] {
        every parent in here.terms[done].parents {
          is_followed(here, there, definition, action, is_reached, links, done, parent)
        }
      }
    }

    if not is_reached[at] { continue }
    for index, parent in term.parents {
      invariant is_reached.size == here.terms.size and is_reached[at]
      invariant every link in links {
        link.action == action and is_blamed(here, there, definition, moved, link)
      }

      invariant every each in 0..is_reached.size {
        if is_reached[each] { blames_cuts(here, there, definition, action, moved, each) }
      }

      invariant every done in at + 1..is_reached.size {
        if is_reached[done] {
          every above in here.terms[done].parents {
            is_followed(here, there, definition, action, is_reached, links, done, above)
          }
        }
      }

      invariant every above in term.parents[..index] {
        is_followed(here, there, definition, action, is_reached, links, at, above)
      }

      if not is_in_here[parent] { continue }
      parent_code = here.terms[parent].code
      if there.has_link(term.code, parent_code) {
        is_reached[parent] = true
      } else {
        links.push(Link { child: term.code, parent: parent_code, action })
      }
    }
  }

  prove every at in 0..is_reached.size {
    every link: Link {
      if is_reached[at] and link.action == action and is_cut(here, there, definition, at, link) {
        links.has(link)
      }
    }
  } by {
    cut_is_found(here, there, definition, is_reached, links, at, link)
  }

  links
}

// Whether each cut above the term is to blame for one of the moved terms.
spec fn blames_cuts(
  here: Hierarchy,
  there: Hierarchy,
  definition: [Rule],
  action: Action,
  moved: [Move],
  at: Int,
) -> Bool {
  every link: Link {
    if link.action == action and is_cut(here, there, definition, at, link) {
      is_blamed(here, there, definition, moved, link)
    }
  }
}

// Whether a link into a branch has been climbed, if both releases have it, and otherwise listed.
spec fn is_followed(
  here: Hierarchy,
  there: Hierarchy,
  definition: [Rule],
  action: Action,
  is_reached: [Bool],
  links: [Link],
  at: Int,
  parent: Int,
) -> Bool {
  if not (0 <= parent < at < here.terms.size == is_reached.size) { return false }
  (child_code, parent_code) = (here.terms[at].code, here.terms[parent].code)
  if rules.is_in_branch(here, definition, action, parent) {
    if there.has_link(child_code, parent_code) {
      is_reached[parent]
    } else {
      links.has(Link { child: child_code, parent: parent_code, action })
    }
  }
}

proof fn cut_is_in_branch(
  here: Hierarchy,
  there: Hierarchy,
  definition: [Rule],
  at: Int,
  link: Link,
) {
  require is_cut(here, there, definition, at, link)
  claim rules.is_in_branch(here, definition, link.action, at)
  decreases at

  prove every parent in here.terms[at].parents {
    if is_cut(here, there, definition, parent, link) {
      rules.is_in_branch(here, definition, link.action, parent)
    }
  } by {
    cut_is_in_branch(here, there, definition, parent, link)
  }
}

proof fn cut_is_found(
  here: Hierarchy,
  there: Hierarchy,
  definition: [Rule],
  is_reached: [Bool],
  links: [Link],
  at: Int,
  link: Link,
) {
  require is_reached.size == here.terms.size
  require every done in 0..is_reached.size {
    if is_reached[done] {
      every parent in here.terms[done].parents {
        is_followed(here, there, definition, link.action, is_reached, links, done, parent)
      }
    }
  }

  require is_cut(here, there, definition, at, link), is_reached[at]
  claim links.has(link)
  decreases at

  prove every parent in here.terms[at].parents {
    if there.has_link(here.terms[at].code, here.terms[parent].code)
        and is_cut(here, there, definition, parent, link) {
      links.has(link)
    }
  } by {
    cut_is_in_branch(here, there, definition, parent, link)
    cut_is_found(here, there, definition, is_reached, links, parent, link)
  }
}

fn LinkChange.sort_key(self) -> (Str, Str) {
  match self {
    :link_added(link) | :link_removed(link) => (link.child, link.parent)
  }
}

// Merges the links, and drops any repeats.
fn in_order(added: [Link], removed: [Link]) -> List<LinkChange> {
  proved require have_one_action(added), have_one_action(removed)
  proved require every a in added {
    every b in removed { a.child != b.child or a.parent != b.parent }
  }

  claim every link: Link { result.has(:link_added(link)) == added.has(link) }
  claim every link: Link { result.has(:link_removed(link)) == removed.has(link) }
  claim are_in_order(result)

  var links = added.map(link => LinkChange.link_added(link))
    + removed.map(link => LinkChange.link_removed(link))
  prove every a in links {
    every b in links {
      if a.sort_key() == b.sort_key() { a == b }
    }
  }

  spec unsorted = links
  links.sort_by(change => change.sort_key())
  prove every a in links {
    every b in links {
      if a.sort_key() == b.sort_key() { a == b }
    }
  }

  links.dedup_by(change => change.sort_key())
  prove every i in 0..links.size {
    every j in 0..i { links[j].sort_key() < links[i].sort_key() }
  }

  prove every change in unsorted { links.has(change) }
  prove every change in links { unsorted.has(change) }
  links
}

// ## Counting

pub data Counts { entering: Int, leaving: Int }

// How many terms would enter and leave a list that now has the `approved` codes.
pub fn count(approved: [Text], later: Hierarchy, definition: [Rule]) -> Counts {
  claim result.leaving == approved.count(code => not is_listed(later, definition, code))
  claim result.entering - result.leaving == rules.members(later, definition).size - approved.size

  is_in = rules.expand(later, definition)
  staying = approved.count(code => later.find(code) is some(at) and is_in[at])
  Counts { entering: is_in.count(flag => flag) - staying, leaving: approved.size - staying }
}

// Counting from the codes that a version saved gives the sizes of the report that a reviewer sees.
pub proof fn counts_match_report(
  earlier: Hierarchy,
  later: Hierarchy,
  definition: [Rule],
  approved: [Text],
) {
  require rules.are_listed_codes(earlier, definition, approved)
  claim count(approved, later, definition).entering
    == compare(earlier, later, definition).entering.size
  claim count(approved, later, definition).leaving
    == compare(earlier, later, definition).leaving.size

  report = compare(earlier, later, definition)
  listed = rules.members(later, definition).map(member => "{member.code}")

  prove listed.all_distinct(code => code)

  // These pair up the terms that leave, those that enter, and those that stay.
  same_size(
    report.leaving.map(move => "{move.code}"),
    approved.filter(code => not is_listed(later, definition, code)),
  )
  same_size(
    report.entering.map(move => "{move.code}"),
    listed.filter(code => not is_listed(earlier, definition, code)),
  )
  same_size(
    approved.filter(code => is_listed(later, definition, code)),
    listed.filter(code => is_listed(earlier, definition, code)),
  )
}

proof fn same_size(a: [Text], b: [Text]) {
  require a.all_distinct(code => code), b.all_distinct(code => code)
  require every code in a { b.has(code) }, every code in b { a.has(code) }
  claim a.size == b.size

  pigeonhole(a, code => code, b)
  pigeonhole(b, code => code, a)
}
