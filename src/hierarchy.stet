// The terms of one release, and the links from each to its broader parents.
import graph
import json { Json }
import sql { Row }

// A code is compared byte for byte, so it can't have a space that a reader would overlook.
pub type Code = Text
  where 1 <= it.size <= 100, "must have 1 to 100 characters",
    it.bytes.all(byte => byte is '!'..='~'), "must be printable ASCII, with no spaces"

pub type TermName = Text where 1 <= it.char_count() <= 4096
pub type Parents = List<Code> where it.size <= 100, "can't have more than 100 codes"

// A term as it's loaded and stored, which names its parents by their codes.
pub data Entry is Json, Row { code: Code, name: TermName, parents: Parents = [] }

// A term in a Hierarchy, which names its parents by their positions.
pub data Term { code: Code, name: Text, parents: List<Size> }

// Why some entries don't make a hierarchy.
pub type Flaw =
  | duplicate_code(Code)
  | unknown_parent(Code)
  | cycle(List<Code>)  // Each is a child of the next, and the last is a child of the first.

pub type Hierarchy { pub readonly terms: List<Term> = [], positions: Map<Text, Size> = Map() }
  // A term comes after all of its parents. So there's no cycle, and one pass from the first term to
  // the last can carry a fact down every path.
  claim every at, term in @terms {
    every parent in term.parents { parent < at }
  }
  claim every at, term in @terms { @positions.get(term.code) == at }
  claim every code, at in @positions { at < @terms.size and @terms[at].code == code }

pub fn Hierarchy.empty() -> Hierarchy { Hierarchy {} }

// Returns the position of the term that has this code.
pub fn Hierarchy.find(self, code: Str) -> Size? {
  claim if result is some(at) { at < @terms.size and @terms[at].code == code }
  claim every at, term in @terms {
    if term.code == code { result == at }
  }

  @positions.get(code)
}

// Returns those of the codes that no term has, in order and once each.
pub fn Hierarchy.unknown(self, codes: [Code]) -> List<Code> {
  claim every code: Code {
    result.has(code) == (codes.has(code) and @find(code) is none)
  }

  var found = codes.filter(code => @find(code) is none).sorted()
  found.dedup()
  found
}

pub spec fn Hierarchy.has_term(self, code: Str, name: Str) -> Bool {
  @find(code) is some(at) and @terms[at].name == name
}

pub fn Hierarchy.has_link(self, child: Str, parent: Str) -> Bool {
  claim result == any term in @terms {
    term.code == child and any above in term.parents { @terms[above].code == parent }
  }

  @find(child) is some(at) and @terms[at].parents.any(each => @terms[each].code == parent)
}

// Whether the term at this position has the entry's code, name and parents.
pub spec fn Hierarchy.is_entry(self, at: Int, entry: Entry) -> Bool {
  if not 0 <= at < @terms.size { return false }
  term = @terms[at]
  term.code == entry.code
    and term.name == entry.name
    and term.parents.size == entry.parents.size
    and every index, parent in term.parents { @terms[parent].code == entry.parents[index] }
}

// Adds a term whose parents have all been added.
pub fn Hierarchy.add(edit self, entry: Entry) {
  claim succeeds
    == ((old self).find(entry.code) is none
      and entry.parents.all(code => (old self).find(code) is not none))
  claim if fails { identical(self, old self) }
  claim if succeeds {
    @terms.size == old @terms.size + 1
      and @terms[..old @terms.size] == old @terms
      and @is_entry(old @terms.size, entry)
  }

  if @positions.has(entry.code) { fail Flaw.duplicate_code(entry.code) }

  var parents = List<Size>()
  for code in entry.parents {
    parents.push(@find(code) else fail Flaw.unknown_parent(code))
  }

  @positions[entry.code] = @terms.size
  @terms.push(Term { code: entry.code, name: entry.name, parents })
}

// Whether these flags, one for each term, are set for every parent of a flagged term.
pub spec fn Hierarchy.holds_ancestors(self, flags: [Bool]) -> Bool {
  flags.size == @terms.size and every at, term in @terms {
    every parent in term.parents { flags[parent] or not flags[at] }
  }
}

// Whether each term that's in `raised` but not in `flags` has a child in `raised`.
pub spec fn Hierarchy.adds_only_parents(self, flags: [Bool], raised: [Bool]) -> Bool {
  flags.size == @terms.size and raised.size == @terms.size and every at in 0..raised.size {
    if raised[at] and not flags[at] {
      any child, term in @terms { raised[child] and term.parents.has(at) }
    }
  }
}

// Flags the terms that are flagged, and those that have a flagged term beneath them.
pub fn Hierarchy.with_ancestors(self, flags: [Bool]) -> List<Bool> {
  require flags.size == @terms.size
  claim @holds_ancestors(result)
  claim every at in 0..flags.size { result[at] or not flags[at] }
  claim @adds_only_parents(flags, result)

  var raised = copy flags
  for at, term in reverse @terms {
    if raised[at] {
      for parent in term.parents { raised[parent] = true }
    }
  }

  raised
}

// ## Loading

// Whether two entries are the same term, whatever the order of their parents and any repeats.
pub spec fn Entry.is_same_term(self, other: Entry) -> Bool {
  @code == other.code
    and @name == other.name
    and (every code in @parents { other.parents.has(code) })
    and every code in other.parents { @parents.has(code) }
}

// Whether no code is repeated, and each entry comes after all of its parents.
pub spec fn is_parents_first(entries: [Entry]) -> Bool {
  entries.all_distinct(entry => entry.code) and every at, entry in entries {
    every code in entry.parents {
      any above in 0..at { entries[above].code == code }
    }
  }
}

// Returns the entries in an order in which they can be added, with each link listed once.
pub fn parents_first(entries: [Entry]) -> List<Entry> {
  claim if succeeds { result.size == entries.size and is_parents_first(result) }
  claim if succeeds {
    every entry in entries {
      any kept in result { kept.is_same_term(entry) }
    }
  }

  claim if succeeds {
    every kept in result {
      any entry in entries { kept.is_same_term(entry) }
    }
  }

  claim if succeeds {
    every kept in result { kept.parents.all_distinct(code => code) }
  }

  claim if fails Flaw.duplicate_code(code) { entries.count(entry => entry.code == code) > 1 }
  claim if fails Flaw.unknown_parent(code) {
    entries.any(entry => entry.parents.has(code)) and entries.all(entry => entry.code != code)
  }

  links = links_between(entries)
  order = links.reverse_toposort() catch cycle {
    fail Flaw.cycle(cycle.nodes.map(index => entries[index].code))
  }

  proof pigeonhole(range_list(0, entries.size), index => index, order.map(index => Int(index)))
  prove order.all_distinct(index => index)
  prove every at, index in order {
    every code in entries[index].parents {
      any above in 0..at { entries[order[above]].code == code }
    }
  }

  order.map(index => entries[index].with_parents_once())
}

// What a release goes through between being loaded and being used, without the database. The server
// stores what `parents_first` returns, and adds each entry as it reads them back.
pub fn Hierarchy.of(loaded: [Entry]) -> Hierarchy {
  claim succeeds == parents_first(loaded) returns _
  claim if succeeds {
    every code: Text {
      every name: Text {
        result.has_term(code, name)
          == loaded.any(entry => entry.code == code and entry.name == name)
      }
    }
  }

  claim if succeeds {
    every child: Text {
      every parent: Text {
        result.has_link(child, parent)
          == loaded.any(entry => entry.code == child and entry.parents.any(code => code == parent))
      }
    }
  }

  stored = parents_first(loaded)
  var built = Hierarchy.empty()
  for at, entry in stored {
    invariant built.terms.size == at
    invariant every done in 0..at { built.is_entry(done, stored[done]) }

    built.add(entry)
  }

  prove every entry in stored {
    every parent in entry.parents { built.has_link(entry.code, parent) }
  }

  prove every entry in loaded {
    every parent in entry.parents { built.has_link(entry.code, parent) }
  }

  built
}

// A graph with a node for each entry, which leads to its parents.
fn links_between(entries: [Entry]) -> graph.Graph {
  claim if succeeds {
    result.node_count == entries.size and entries.all_distinct(entry => entry.code)
  }

  claim if succeeds {
    every child, entry in entries {
      every code in entry.parents {
        any parent in 0..entries.size {
          entries[parent].code == code and result.has_edge(child, u32.wrap(parent))
        }
      }
    }
  }

  claim if fails Flaw.duplicate_code(code) { entries.count(entry => entry.code == code) > 1 }
  claim if fails Flaw.unknown_parent(code) {
    entries.any(entry => entry.parents.has(code)) and entries.all(entry => entry.code != code)
  }

  var indexes = Map<Text, Size>()
  for index, entry in entries {
    invariant every done in 0..index { indexes.get(entries[done].code) == done }
    invariant every code, done in indexes { done < index and entries[done].code == code }

    if indexes.has(entry.code) { fail Flaw.duplicate_code(entry.code) }
    indexes[entry.code] = index
  }

  var links = List<(Int, Int)>()
  for child, entry in entries {
    invariant every done in 0..child {
      every code in entries[done].parents {
        indexes.get(code) is some(parent) and links.has((done, parent))
      }
    }

    for index, code in entry.parents {
      invariant every above in entry.parents[..index] {
        indexes.get(above) is some(parent) and links.has((child, parent))
      }

      links.push((child, indexes.get(code) else fail Flaw.unknown_parent(code)))
    }
  }

  graph.Graph.from_edges(entries.size, links) else panic("a release has under 2^30 terms and links")
}

fn Entry.with_parents_once(self) -> Entry {
  claim result.is_same_term(self) and result.parents.all_distinct(code => code)

  var entry = copy self
  entry.parents.sort()
  entry.parents.dedup()
  entry
}
