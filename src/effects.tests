import json
import ./hierarchy { Entry }
import ./samples { DrawnRelease, DrawnRule }

// Writes each part of the report that isn't empty, as in "entering A: added +A*".
fn report(earlier: Str, later: Str, old_rules: Str, new_rules: Str) -> List<Text> {
  (from, to) = (samples.outlined(earlier), samples.outlined(later))
  found = of(from, to, samples.definition(old_rules), samples.definition(new_rules))
  found.rules_added.map(rule => "added {samples.written([rule])}")
    + found.rules_removed.map(rule => "removed {samples.written([rule])}")
    + found.entering.map(move => "entering {samples.described(move)}")
    + found.leaving.map(move => "leaving {samples.described(move)}")
    + found.links.map(link => "link {samples.described_link(link)}")
    + found.kept_in.map(move => "kept in {samples.described(move)}")
    + found.kept_out.map(move => "kept out {samples.described(move)}")
}

const first: Str = "FX; LES; OLD; HIP FX; RIB FX"

test "a term is put down to the release if that alone would move it, and otherwise to a rule" {
  second = "FX; LES; NEW; HIP FX; RIB FX; DENT FX; TOE FX"
  expect report(first, second, "+FX* -LES* +OLD", "+FX* -LES* +NEW -DENT") == [
    "added -DENT",
    "added +NEW",
    "removed +OLD",
    "entering NEW: added +NEW",
    "entering TOE: new, added TOE>FX (include)",
    "leaving OLD: retired",
    "link added TOE>FX (include)",
    "kept out DENT: added -DENT",
  ]
}

test "a term that a release excludes is kept in by dropping the exclusion, and not by naming it" {
  second = "FX; LES; OLD; HIP FX LES; RIB FX"
  expect report(first, second, "+FX* -LES* +OLD", "+FX* -LES* +OLD +HIP")
    == ["added +HIP", "leaving HIP: added HIP>LES (exclude)", "link added HIP>LES (exclude)"]
  expect report(first, second, "+FX* -LES* +OLD", "+FX* +OLD -LES")
    == ["added -LES", "removed -LES*", "kept in HIP: removed -LES*"]
}

test "a term is given the first rule that was added, and then the first that was removed" {
  both = "A; B; E; FX; Y FX; X A B E"
  expect report(both, both, "+FX* -E*", "+X +B* +A* +A* +FX -Y") == [
    "added +A*",
    "added +B*",
    "added +FX",
    "added +X",
    "added -Y",
    "removed -E*",
    "removed +FX*",
    "entering A: added +A*",
    "entering B: added +B*",
    "entering X: added +A*, removed -E*",
    "leaving Y: added -Y, removed +FX*",
  ]
}

test "no rules take every term out, and the same rules in another order change nothing" {
  expect report("a; b a", "a; b a; c a", "+a*", "") == [
    "removed +a*",
    "leaving a: removed +a*",
    "leaving b: removed +a*",
    "kept out c: removed +a*",
  ]
  expect report("a; b a", "a; b a", "+a* -b", "-b +a* -b") == []
}

// ## A model
// This is written from the ticket. It only calls the program for the causes that a release gives.

fn model_sorted(definition: [Rule]) -> List<Rule> {
  definition.sorted_by(rule => "{rule.code} {rule.action} {rule.scope}")
}

fn model_only_in(own: [Rule], other: [Rule]) -> List<Rule> {
  var found = List<Rule>()
  for rule in model_sorted(own) {
    if not other.has(rule) { found.push_unique(rule) }
  }

  found
}

// The first rule of each action by which only `own` includes the term, or only it excludes it.
fn model_deciding(later: [Entry], own: [Rule], other: [Rule], code: Str) -> List<Rule> {
  var found = List<Rule>()
  for action in Action.all {
    matching = model_sorted(own + other)
      .filter(rule => rule.action == action and samples.model_covers(later, rule, code))
    if not matching.is_empty() and matching.all(rule => not other.has(rule)) {
      found.push(matching[0])
    }
  }

  found
}

// Each release has names of its own.
fn named_entries(drawn: DrawnRelease, label: Str) -> List<Entry> {
  drawn.entries().map(entry => Entry { ..entry, name: "{entry.code} of {label}" })
}

test "an amendment's report agrees with the model" (
  releases: [DrawnRelease; 2],
  kept: [DrawnRule; 2],
  dropped: List<DrawnRule>,
  gained: List<DrawnRule>,
) {
  (earlier, later) = (named_entries(releases[0], "earlier"), named_entries(releases[1], "later"))
  old_rules = (dropped.first_items(3) + kept).map(each => each.rule())
  new_rules = (kept + gained.first_items(4)).map(each => each.rule())
  (from, to) = (Hierarchy.of(earlier), Hierarchy.of(later))
  plain = differences.compare(from, to, old_rules)

  before = samples.model_expand(earlier, old_rules)
  unamended = samples.model_expand(later, old_rules)
  after = samples.model_expand(later, new_rules)

  var entering = List<Move>(), leaving = List<Move>(), by_release = List<Text>()
  var kept_in = List<Move>(), kept_out = List<Move>()
  codes = List.filled_by(9, number => "t{number}")
  for code in codes {
    (was, would_be, will_be) = (before.has(code), unamended.has(code), after.has(code))
    if was == would_be and was == will_be { continue }

    causes = if would_be == will_be {
      by_release.push(code)
      (plain.entering + plain.leaving).filter(move => move.code == code)[0].causes
    } else {
      model_deciding(later, new_rules, old_rules, code).map(rule => Cause.rule_added(rule))
        + model_deciding(later, old_rules, new_rules, code).map(rule => Cause.rule_removed(rule))
    }

    named_by = if was and not will_be { earlier[..] } else { later[..] }
    entry = named_by.first_where(each => each.code == code) else panic("that release has it")
    move = Move { code, name: entry.name, causes }
    match (was, will_be) {
      (false, true) => entering.push(move)
      (true, false) => leaving.push(move)
      (true, true) => kept_in.push(move)
      (false, false) => kept_out.push(move)
    }
  }

  found = of(from, to, old_rules, new_rules)
  expect found.rules_added == model_only_in(new_rules, old_rules)
  expect found.rules_removed == model_only_in(old_rules, new_rules)
  expect found.entering == entering and found.leaving == leaving
  expect found.kept_in == kept_in and found.kept_out == kept_out
  expect json.encode(found.links)
    == json.encode(samples.model_links_for(earlier, later, old_rules, by_release))
}
