// The terms of one release, and the links from each to its broader parents.
import graph
import json { Json }
import sql { Row }

// A code is compared byte for byte, so it can't have a space that a reader would overlook.
pub type Code = Text
  where 1 <= it.size <= 100, "must have 1 to 100 characters",
    it.bytes.all(byte => byte is '!'..='~'), "must be printable ASCII, with no spaces"

pub type TermName = Text where 1 <= it.char_count() <= 4096
pub type Parents = List<Code> where it.size <= 100, "can't have more than 100 codes"

// A term as it's loaded and stored, which names its parents by their codes.
pub data Entry is Json, Row { code: Code, name: TermName, parents: Parents = [] }

// A term in a Hierarchy, which names its parents by their positions.
pub data Term { code: Code, name: Text, parents: List<Size> }

// Why some entries don't make a hierarchy.
pub type Flaw =
  | duplicate_code(Code)
  | unknown_parent(Code)
  | cycle(List<Code>)  // Each is a child of the next, and the last is a child of the first.

pub type Hierarchy { pub readonly terms: List<Term> = [], positions: Map<Text, Size> = Map() }
  // A term comes after all of its parents. So there's no cycle, and one pass from the first term to
  // the last can carry a fact down every path.
  claim every at, term in @terms {
    every parent in term.parents { parent < at }
  }
  claim every at, term in @terms { @positions.get(term.code) == at }
  claim every code, at in @positions { at < @terms.size and @terms[at].code == code }

pub fn Hierarchy.empty() -> Hierarchy { Hierarchy {} }

// Returns the position of the term that has this code.
pub fn Hierarchy.find(self, code: Str) -> Size? {
  claim if result is some(at) { at < @terms.size and @terms[at].code == code }
  claim every at, term in @terms {
    if term.code == code { result == at }
  }

  @positions.get(code)
}

// Returns those of the codes that no term has, in order and once each.
pub fn Hierarchy.unknown(self, codes: [Code]) -> List<Code> {
  claim every code: Code {
    result.has(code) == (codes.has(code) and @find(code) is none)
  }

  var found = codes.filter(code => @find(code) is none).sorted()
  found.dedup()
  found
}

pub spec fn Hierarchy.has_term(self, code: Str, name: Str) -> Bool {
  @find(code) is some(at) and @terms[at].name == name
}

pub fn Hierarchy.has_link(self, child: Str, parent: Str) -> Bool {
  claim result == any term in @terms {
    term.code == child and any above in term.parents { @terms[above].code == parent }
  }

  @find(child) is some(at) and @terms[at].parents.any(each => @terms[each].code == parent)
}

// Whether the term at this position has the entry's code, name and parents.
pub spec fn Hierarchy.is_entry(self, at: Int, entry: Entry) -> Bool {
  if not 0 <= at < @terms.size { return false }
  term = @terms[at]
  term.code == entry.code
    and term.name == entry.name
    and term.parents.size == entry.parents.size
    and every index, parent in term.parents { @terms[parent].code == entry.parents[index] }
}

// Adds a term whose parents have all been added.
pub fn Hierarchy.add(edit self, entry: Entry) {
  claim succeeds
    == ((old self).find(entry.code) is none
      and entry.parents.all(code => (old self).find(code) is not none))
  claim if fails { identical(self, old self) }
  claim if succeeds {
    @terms.size == old @terms.size + 1
      and @terms[..old @terms.size] == old @terms
      and @is_entry(old @terms.size, entry)
  }

  if @positions.has(entry.code) { fail Flaw.duplicate_code(entry.code) }

  var parents = List<Size>()
  for code in entry.parents {
    parents.push(@find(code) else fail Flaw.unknown_parent(code))
  }

  @positions[entry.code] = @terms.size
  @terms.push(Term { code: entry.code, name: entry.name, parents })
}

// Whether these flags, one for each term, are set for every parent of a flagged term.
pub spec fn Hierarchy.holds_ancestors(self, flags: [Bool]) -> Bool {
  flags.size == @terms.size and every at, term in @terms {
    every parent in term.parents { flags[parent] or not flags[at] }
  }
}

// Flags the terms that are flagged, and those that have a flagged term beneath them.
pub fn Hierarchy.with_ancestors(self, flags: [Bool]) -> List<Bool> {
  require flags.size == @terms.size
  claim @holds_ancestors(result)
  claim every at in 0..flags.size { result[at] or not flags[at] }

  var raised = copy flags
  for at, term in reverse @terms {
    if raised[at] {
      for parent in term.parents { raised[parent] = true }
    }
  }

  raised
}

// Returns the entries in an order in which they can be added, with each link listed once.
pub fn parents_first(entries: [Entry]) -> List<Entry> {
  var indexes = Map<Text, Int>()
  for index, entry in entries {
    if indexes.has(entry.code) { fail Flaw.duplicate_code(entry.code) }
    indexes[entry.code] = index
  }

  var links = graph.Graph.new()
  for entry in entries {
    for code in entry.parents {
      links.add(indexes.get(code) else fail Flaw.unknown_parent(code))
    }

    links.end_node()
  }

  order = links.reverse_toposort() catch cycle {
    fail Flaw.cycle(cycle.nodes.map(index => entries[index].code))
  }

  order.map(index => {
    var entry = copy entries[index]
    entry.parents.sort()
    entry.parents.dedup()
    entry
  })
}
