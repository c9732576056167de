import json
import ./hierarchy { Entry }
import ./samples { DrawnRelease, DrawnRule }

fn report(definition: Str, earlier: Str, later: Str) -> List<Text> {
  found =
    compare(samples.outlined(earlier), samples.outlined(later), samples.definition(definition))
  found.entering.map(move => "+{samples.described(move)}")
    + found.leaving.map(move => "-{samples.described(move)}")
}

test "a branch that moves brings its terms along, and each is blamed on the one link" {
  (apart, joined) = ("a; x; b x; c b", "a; x; b x a; c b")
  expect report("+a*", apart, joined) == ["+b: added b>a (include)", "+c: added b>a (include)"]
  expect report("+a*", joined, apart) == ["-b: removed b>a (include)", "-c: removed b>a (include)"]
}

test "a link outside the included branch can take a term out, or let it in" {
  (apart, joined) = ("a; x; y; b a y", "a; x; y x; b a y")
  expect report("+a* -x*", apart, joined) == ["-b: added y>x (exclude)"]
  expect report("+a* -x*", joined, apart) == ["+b: removed y>x (exclude)"]
}

test "a term that keeps another path doesn't move" {
  expect report("+a*", "a; b a; c a; d b c", "a; b a; c a; d c") == []
  expect report("+a* -x*", "a; x; y x; b a x y", "a; x; y x; b a y") == []
}

test "a term that loses two paths is given both links" {
  expect report("+a*", "a; b a; c a; d b c", "a; b a; c; d c")
    == ["-c: removed c>a (include)", "-d: removed d>b (include), removed c>a (include)"]
}

test "a term is given one link for a parent that lost two, even if that parent isn't listed" {
  expect report("+a* +x* -p", "a; x; p a x; c p", "a; x; p; c p") == ["-c: removed p>a (include)"]
}

test "a term that moves from an excluded branch to an included one is given both links" {
  expect report("+a* -x*", "a; x; b x", "a; x; b a")
    == ["+b: added b>a (include), removed b>x (exclude)"]
}

test "a link isn't blamed if a rule included the term by name all along" {
  expect report("+a* +b -x*", "a; x; b x", "a; x; b a") == ["+b: removed b>x (exclude)"]
}

test "new and retired terms" {
  expect report("+a*", "a; b a", "a; c a")
    == ["+c: new, added c>a (include)", "-b: retired, removed b>a (include)"]
  expect report("+b", "a; b a", "a") == ["-b: retired"]
  expect report("+a* -x*", "a; x", "a; x; b a x") == []
}

test "retiring the top of an excluded branch lets its terms in" {
  expect report("+a* -x*", "a; x a; b x", "a; b a") == ["+b: removed b>x (exclude)"]
}

fn links_of(definition: Str, earlier: Str, later: Str) -> List<Text> {
  found =
    compare(samples.outlined(earlier), samples.outlined(later), samples.definition(definition))
  found.links.map(change => samples.described_link(change))
}

test "both links that a parent lost are responsible, once each for all of its children" {
  (joined, apart) = ("ARM; LEG; H ARM LEG; X H; Y H", "ARM; LEG; H; X H; Y H")
  expect report("+ARM* +LEG* -H", joined, apart)
    == ["-X: removed H>ARM (include)", "-Y: removed H>ARM (include)"]
  expect links_of("+ARM* +LEG* -H", joined, apart)
    == ["removed H>ARM (include)", "removed H>LEG (include)"]
  expect links_of("+ARM* +LEG* -H", apart, joined)
    == ["added H>ARM (include)", "added H>LEG (include)"]
}

test "a changed link that moves no term isn't responsible" {
  (earlier, later) = ("FX; LES; Z; A FX; B FX; X A", "FX; LES; Z LES; A FX; B FX; X B")
  expect report("+FX* -LES*", earlier, later) == []
  expect links_of("+FX* -LES*", earlier, later) == []
}

test "a link above another that changed is responsible only if it moves a term of its own" {
  expect links_of("+FX* -LES*", "FX; LES; P; X FX", "FX; LES; P LES; X FX P")
    == ["added X>P (exclude)"]
  expect links_of("+FX* -LES*", "FX; LES; P FX; X FX", "FX; LES; P FX LES; X FX P")
    == ["added P>LES (exclude)", "added X>P (exclude)"]
}

test "the links of new and retired terms are responsible, and are in one order with the rest" {
  expect links_of("+FX*", "FX; A FX", "FX; B FX")
    == ["removed A>FX (include)", "added B>FX (include)"]
  expect links_of("+FX*", "FX; a FX; A1 FX", "FX; A FX; B FX") == [
    "added A>FX (include)",
    "removed A1>FX (include)",
    "added B>FX (include)",
    "removed a>FX (include)",
  ]
}

test "the links for some of the terms leave out those that only move others" {
  earlier = samples.outlined("FX; P; A P; B; C FX")
  later = samples.outlined("FX; P FX; A P; B FX; C")
  definition = samples.definition("+FX*")
  only_a = moves(later, earlier, definition, :entering).filter(move => move.code == "A")
  expect links_for(earlier, later, definition, only_a, [])
    == [:link_added(Link { child: "P", parent: "FX", action: :include })]
}

// Whether only `here` has the link, and it leads from the term to a branch that a rule names.
fn model_is_cut(here: [Entry], there: [Entry], definition: [Rule], code: Str, link: Link) -> Bool {
  here.any(entry => entry.code == link.child and entry.parents.has(link.parent))
    and not there.any(entry => entry.code == link.child and entry.parents.has(link.parent))
    and samples.model_is_within(here, code, link.child)
    and definition.any(
      rule => rule.action == link.action and samples.model_covers(here, rule, link.parent)
    )
}

fn expect_moves(moves: [Move], inside: [Entry], outside: [Entry], definition: [Rule], way: Way) {
  listed_outside = samples.model_expand(outside, definition)
  expect moves.map(move => "{move.code}")
    == samples.model_expand(inside, definition).filter(code => not listed_outside.has(code))

  for move in moves {
    expect not move.causes.is_empty()
    for cause in move.causes {
      is_inside = (cause is :link_added(_) | :term_added) == (way == :entering)
      expect match cause {
        :term_added | :term_removed => is_inside and outside.all(entry => entry.code != move.code)
        :link_added(link) | :link_removed(link) if is_inside =>
          link.action == :include and model_is_cut(inside, outside, definition, move.code, link)
        :link_added(link) | :link_removed(link) =>
          link.action == :exclude and model_is_cut(outside, inside, definition, move.code, link)
        :rule_added(_) | :rule_removed(_) => false
      }
    }
  }
}

// The later release is the earlier one with a few edits, or else one that has nothing to do with
// it.
test "a report and its counts agree with the model" (
  first: DrawnRelease,
  edits: DrawnRelease,
  dropped: samples.Number?,
  drawn_rules: List<DrawnRule>,
) {
  second = match dropped {
    some(count) => DrawnRelease {
      links: first.links[min(count, first.links.size)..] + edits.links.first_items(3),
      absent: edits.absent,
      is_reversed: first.is_reversed,
    }
    none => edits
  }

  (earlier, later) = (first.entries(), second.entries())
  definition = drawn_rules.first_items(4).map(each => each.rule())
  found = compare(Hierarchy.of(earlier), Hierarchy.of(later), definition)
  expect_moves(found.entering, later, earlier, definition, :entering)
  expect_moves(found.leaving, earlier, later, definition, :leaving)
  expect json.encode(found.links) == json.encode(samples.model_links(earlier, later, definition))

  expect count(samples.model_expand(earlier, definition), Hierarchy.of(later), definition)
    == Counts { entering: found.entering.size, leaving: found.leaving.size }
}

// Which releases have a link. Drawing this for every pair of terms makes changed links meet often.
type Presence = neither | both | only_earlier | only_later

// Each of six terms may be under any that has a lower number.
fn entries_with(presences: [Presence; 15], own: Presence) -> List<Entry> {
  var links = List<(samples.Number, samples.Number)>(), pair = 0
  for child in 0..6 {
    for parent in 0..child {
      if presences[pair] == :both or presences[pair] == own { links.push((child, parent)) }
      pair += 1
    }
  }

  DrawnRelease { links, absent: [], is_reversed: false }.entries()
}

// The release without these links.
fn corrected(entries: [Entry], links: [LinkChange]) -> List<Entry> {
  entries.map(entry => Entry {
    ..entry,
    parents: entry.parents.filter(
      parent => links.all(link => link.sort_key() != (entry.code[..], parent[..]))
    ),
  })
}

// Whether the release includes the term, or excludes it.
fn model_does(entries: [Entry], definition: [Rule], action: Action, code: Str) -> Bool {
  definition.any(rule => rule.action == action and samples.model_covers(entries, rule, code))
}

test "a report has every link responsible, so a reviewer who has those corrected finds no more" (
  presences: [Presence; 15],
) {
  (earlier, later) = (entries_with(presences, :only_earlier), entries_with(presences, :only_later))
  for written in [
    "+t0* -t1* -t2*", "+t0* +t1* -t2 -t3", "+t0* +t4 +t5 -t1*", "-t0* +t1* +t2* -t3",
  ] {
    definition = samples.definition(written)
    found = compare(Hierarchy.of(earlier), Hierarchy.of(later), definition)

    // If only one release includes a term that moves, or excludes it, it takes those links to do
    // so.
    for (here, there) in [(earlier, later), (later, earlier)] {
      for move in found.entering + found.leaving {
        for action in Action.all {
          expect model_does(there, definition, action, move.code)
            or not model_does(corrected(here, found.links), definition, action, move.code)
        }
      }
    }

    expect json.encode(found.links) == json.encode(samples.model_links(earlier, later, definition))
  }
}
