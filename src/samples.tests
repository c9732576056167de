// Hierarchies, definitions and a model of expansion, for the tests of several modules.
import json { Json }
import ./differences { Cause, LinkChange, Move }
import ./hierarchy { Code, Entry, Hierarchy }
import ./rules { Action, Rule, Scope }

pub fn code(text: Str) -> Code { Code.of(text) else panic("a test's codes are valid") }

// Reads an outline such as "bone; arm; ulna bone arm", where each term is followed by its parents.
pub fn entries(outline: Str) -> List<Entry> {
  outline.split(';').filter(line => not line.is_blank()).map(line => {
    codes = line.words().map(word => code(word))
    Entry { code: codes[0], name: "The term {codes[0]}", parents: copy codes[1..] }
  })
}

pub fn outlined(outline: Str) -> Hierarchy { Hierarchy.of(entries(outline)) }

pub const fractures: Str = """
  disorder; injury disorder; lesion disorder; arm_disorder disorder; cyst lesion; tumor lesion;
  sprain injury; burn injury; arm_rash arm_disorder;
  fracture injury; skull fracture; rib fracture; hip fracture;
  arm_fracture fracture arm_disorder; ulna arm_fracture; radius arm_fracture;
  pathological fracture lesion; pathological_ulna ulna pathological
  """

// Reads rules such as "+fracture* -skull", where + includes, - excludes and * means a branch.
pub fn definition(text: Str) -> List<Rule> {
  text.words().map(word => Rule {
    action: if word.starts_with("+") { :include } else { :exclude },
    scope: if word.ends_with("*") { :branch } else { :term },
    code: code(word[1..].trim_suffix("*")),
  })
}

// The reverse of `definition`, with the rules in order of their text.
pub fn written(definition: [Rule]) -> Text {
  words = definition.map(rule => {
    sign = if rule.action == :include { "+" } else { "-" }
    if rule.scope == :branch { "{sign}{rule.code}*" } else { "{sign}{rule.code}" }
  })

  words.sorted().join(" ")
}

// The codes of the flagged terms, in order.
pub fn flagged(release: Hierarchy, flags: [Bool]) -> List<Text> {
  var codes = List<Text>()
  for at, term in release.terms {
    if flags[at] { codes.push(term.code) }
  }

  codes.sorted()
}

fn described_cause(cause: Cause) -> Text {
  match cause {
    :link_added(link) => "added {link.child}>{link.parent} ({link.action})"
    :link_removed(link) => "removed {link.child}>{link.parent} ({link.action})"
    :term_added => "new"
    :term_removed => "retired"
    :rule_added(rule) => "added {written([rule])}"
    :rule_removed(rule) => "removed {written([rule])}"
  }
}

pub fn described(move: Move) -> Text {
  "{move.code}: {move.causes.map(cause => described_cause(cause)).join(", ")}"
}

pub fn described_link(change: LinkChange) -> Text {
  match change {
    :link_added(link) => described_cause(:link_added(link))
    :link_removed(link) => described_cause(:link_removed(link))
  }
}

// ## Generated samples
// There are few codes, so that links and rules often meet.

pub type Number = Int where 0 <= it < 9
pub data DrawnRule { action: Action, scope: Scope, number: Number }
pub data DrawnRelease { links: List<(Number, Number)>, absent: List<Number>, is_reversed: Bool }

pub fn DrawnRule.rule(self) -> Rule {
  Rule { action: @action, scope: @scope, code: code("t{@number}") }
}

// Every link leads the same way, to a lower number or to a higher one, so there's no cycle.
pub fn DrawnRelease.entries(self) -> List<Entry> {
  absent = @absent.first_items(2)
  var entries = List<Entry>()
  for number in 0..9 {
    if absent.has(number) { continue }
    var parents = List<Code>()
    for (a, b) in @links {
      (child, parent) = if (a > b) != @is_reversed { (a, b) } else { (b, a) }
      if child == number and parent != child and not absent.has(parent) {
        parents.push_unique(code("t{parent}"))
      }
    }

    entries.push(Entry { code: code("t{number}"), name: "Term {number}", parents })
  }

  entries
}

// ## A model
// This is written from SPEC.md, and calls none of the program's code.

pub fn model_is_within(entries: [Entry], code: Str, top: Str) -> Bool {
  entry = entries.first_where(each => each.code == code) else return false
  code == top or entry.parents.any(parent => model_is_within(entries, parent, top))
}

pub fn model_covers(entries: [Entry], rule: Rule, code: Str) -> Bool {
  model_is_within(entries, code, rule.code) and (rule.scope == :branch or code == rule.code)
}

pub fn model_expand(entries: [Entry], definition: [Rule]) -> List<Text> {
  var codes = List<Text>()
  for entry in entries {
    matching = definition.filter(rule => model_covers(entries, rule, entry.code))
    if not matching.is_empty() and matching.all(rule => rule.action == :include) {
      codes.push(entry.code)
    }
  }

  codes.sorted()
}

pub data ModelLink is Json { change: Text, child: Text, parent: Text, action: Action }

// Each path from a term up to `top`, as the child and the parent of each of its links.
fn model_paths(entries: [Entry], code: Str, top: Str) -> List<List<(Text, Text)>> {
  entry = entries.first_where(each => each.code == code) else return []
  if code == top { return [[]] }

  var paths = List<List<(Text, Text)>>()
  for parent in entry.parents {
    for rest in model_paths(entries, parent, top) { paths.push([("{code}", "{parent}")] + rest) }
  }

  paths
}

// The links that only `here` has, and that are responsible for moving one of these terms.
fn model_links_of(
  here: [Entry],
  there: [Entry],
  definition: [Rule],
  moved: [Text],
  change: Str,
) -> List<ModelLink> {
  var links = List<ModelLink>()
  for term in here {
    if not moved.has(term.code) { continue }
    for rule in definition.filter(each => each.scope == :branch) {
      if definition.any(
        other => other.action == rule.action and model_covers(there, other, term.code)
      ) {
        continue
      }

      for path in model_paths(here, term.code, rule.code) {
        (child, parent) = path.first_where(link => {
          not there.any(entry => entry.code == link.0 and entry.parents.any(code => code == link.1))
        }) else continue

        links.push_unique(ModelLink { change, child, parent, action: rule.action })
      }
    }
  }

  links
}

pub fn model_links_for(
  earlier: [Entry],
  later: [Entry],
  definition: [Rule],
  moved: [Text],
) -> List<ModelLink> {
  added = model_links_of(later, earlier, definition, moved, "link_added")
  removed = model_links_of(earlier, later, definition, moved, "link_removed")
  (added + removed).sorted_by(link => (link.child[..], link.parent[..]))
}

pub fn model_links(earlier: [Entry], later: [Entry], definition: [Rule]) -> List<ModelLink> {
  (before, after) = (model_expand(earlier, definition), model_expand(later, definition))
  moved = (before + after).filter(code => before.has(code) != after.has(code))
  model_links_for(earlier, later, definition, moved)
}
