// Hierarchies for the tests of several modules.
import ./hierarchy { Code, Entry, Hierarchy }

pub fn code(text: Str) -> Code { Code.of(text) else panic("a test's codes are valid") }

// Reads an outline such as "bone; arm; ulna bone arm", where each term is followed by its parents.
pub fn entries(outline: Str) -> List<Entry> {
  outline.split(';').filter(line => not line.is_blank()).map(line => {
    codes = line.words().map(word => code(word))
    Entry { code: codes[0], name: "The term {codes[0]}", parents: copy codes[1..] }
  })
}

pub fn build(entries: [Entry]) -> Hierarchy {
  var built = Hierarchy.empty()
  for entry in hierarchy.parents_first(entries) { built.add(entry) }
  built
}

pub fn outlined(outline: Str) -> Hierarchy { build(entries(outline)) }
