import ./samples { Number, entries, outlined }

fn Hierarchy.parents_of(self, code: Str) -> Text {
  at = @find(code) else panic("the test's hierarchy has that code")
  @terms[at].parents.map(parent => "{@terms[parent].code}").join(" ")
}

test "terms may be listed in any order, and keep all of their parents" {
  release = outlined("ulna arm bone; arm body; body; bone body")
  expect release.terms.size == 4 and release.find("leg") is none
  expect release.parents_of("ulna") == "arm bone" and release.parents_of("body") == ""
}

expect outlined("a; b a a").parents_of("b") == "a"
expect outlined("").terms.is_empty()

expect parents_first(entries("a; b a; a")) fails :duplicate_code("a")
expect parents_first(entries("a; b c")) fails :unknown_parent("c")
expect parents_first(entries("a a")) fails :cycle(["a"])
expect parents_first(entries("top; a top c; b a; c b; d c")) fails :cycle(["a", "c", "b"])

// Takes away terms that have no parents left. Only a cycle stops that from taking them all.
fn model_has_cycle(loaded: [Entry]) -> Bool {
  left = loaded.filter(entry => loaded.any(other => entry.parents.has(other.code)))
  not left.is_empty() and (left.size == loaded.size or model_has_cycle(left))
}

test "a release is refused for a cycle just when it has one, and the cycle named is real" (
  links: List<(Number, Number)>,
) {
  loaded = List.filled_by(9, number => {
    parents = links.first_items(12).filter(link => link.0 == number).map(link => " t{link.1}")
    entries("t{number}{parents.join("")}")[0]
  })

  _ = parents_first(loaded) catch flaw {
    :cycle(codes) = flaw else panic("the codes are distinct, and every parent is a term")
    expect not codes.is_empty()
    for at, code in codes {
      parent = codes[(at + 1) % codes.size]
      expect loaded.any(entry => entry.code == code and entry.parents.has(parent))
    }

    return
  }

  expect not model_has_cycle(loaded)
}

test "a term can't be added twice, or before its parent" {
  var release = outlined("a")
  expect release.add(entries("a")[0]) fails :duplicate_code("a")
  expect release.add(entries("b a c")[0]) fails :unknown_parent("c")
  expect release == outlined("a")
}

expect Code.of("S72.0") is not none and Code.of("S72.0 ") is none and Code.of("") is none
