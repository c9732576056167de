import ./samples { DrawnRelease, DrawnRule }

fn expanded(text: Str) -> Text {
  release = samples.outlined(samples.fractures)
  samples.flagged(release, expand(release, samples.definition(text))).join(" ")
}

expect expanded("+arm_fracture*") == "arm_fracture pathological_ulna radius ulna"
expect expanded("+arm_fracture +rib") == "arm_fracture rib"
expect expanded("+arm_fracture* -arm_fracture") == "pathological_ulna radius ulna"
expect expanded("") == "" and expanded("-rib") == "" and expanded("+retired*") == ""

test "an excluded term stays out, though another parent leads to it" {
  expect expanded("+arm_fracture* -lesion*") == "arm_fracture radius ulna"
  expect expanded("-lesion* +arm_fracture*") == "arm_fracture radius ulna"
}

test "an excluded term stays out, though a rule includes it by name" {
  expect expanded("-lesion* +pathological_ulna +rib") == "rib"
  expect expanded("+rib -rib") == ""
}

test "expanding agrees with the model" (drawn: DrawnRelease, drawn_rules: List<DrawnRule>) {
  (entries, rules) = (drawn.entries(), drawn_rules.map(each => each.rule()))
  release = Hierarchy.of(entries)
  expect samples.flagged(release, expand(release, rules)) == samples.model_expand(entries, rules)
}

test "the rules that only one definition has are in order of code, action and scope" {
  own = samples.definition("+b +a +b* -b +B -b* +a +c* +a1")
  expect only_in(own, samples.definition("+c* -a +a*"))
    == samples.definition("+B +a +a1 -b* -b +b* +b")
}

test "the first rule that covers each term agrees with the model" (
  drawn: DrawnRelease,
  drawn_rules: List<DrawnRule>,
  action: Action,
) {
  (entries, rules) = (drawn.entries(), drawn_rules.map(each => each.rule()))
  release = Hierarchy.of(entries)
  expect first_covering(release, rules, action) == release.terms.map(term => {
    rules.find_where(
      rule => rule.action == action and samples.model_covers(entries, rule, term.code)
    ) else rules.size
  })
}
