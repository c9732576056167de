import ./samples { DrawnRelease, DrawnRule, Number }

fn completed(codes: Str, proposed: Str) -> Text {
  release = samples.outlined(samples.fractures)
  is_picked = release.terms.map(term => codes.words().has(term.code))
  samples.written(complete(release, is_picked, samples.definition(proposed)))
}

expect completed("rib hip", "") == "+hip +rib"

expect completed("rib ulna radius", "+arm_fracture* -lesion*")
  == "+arm_fracture* +rib -arm_fracture -lesion*"

test "an exclusion that would hide a picked term is dropped" {
  expect completed("ulna pathological_ulna", "+ulna* -lesion*") == "+ulna*"
}

test "any proposal is made exact" (
  drawn: DrawnRelease,
  picks: List<Number>,
  proposed: List<DrawnRule>,
) {
  entries = drawn.entries()
  release = samples.build(entries)
  is_picked = release.terms.map(term => picks.any(number => term.code == "t{number}"))
  definition = complete(release, is_picked, proposed.map(each => each.rule()))
  expect samples.model_expand(entries, definition) == samples.flagged(release, is_picked)
}
