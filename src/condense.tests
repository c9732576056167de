import random
import ./hierarchy { Entry }
import ./samples { DrawnRelease, DrawnRule, Number }

fn completed(codes: Str, proposed: Str) -> Text {
  release = samples.outlined(samples.fractures)
  is_picked = release.terms.map(term => codes.words().has(term.code))
  samples.written(complete(release, is_picked, samples.definition(proposed)))
}

expect completed("rib hip", "") == "+hip +rib"

expect completed("rib ulna radius", "+arm_fracture* -lesion*")
  == "+arm_fracture* +rib -arm_fracture -lesion*"

test "an exclusion that would hide a picked term is dropped" {
  expect completed("ulna pathological_ulna", "+ulna* -lesion*") == "+ulna*"
}

test "any proposal is made exact" (
  drawn: DrawnRelease,
  picks: List<Number>,
  proposed: List<DrawnRule>,
) {
  entries = drawn.entries()
  release = Hierarchy.of(entries)
  is_picked = release.terms.map(term => picks.any(number => term.code == "t{number}"))
  definition = complete(release, is_picked, proposed.map(each => each.rule()))
  expect samples.model_expand(entries, definition) == samples.flagged(release, is_picked)
}

fn condensed(outline: Str, codes: Str, max_links: Int = search_links) -> Text {
  release = samples.outlined(outline)
  samples.written(
    condense(release, release.terms.map(term => codes.words().has(term.code)), max_links)
  )
}

const plain_fractures: Str = "fracture skull rib hip arm_fracture ulna radius"

expect condensed(samples.fractures, "") == ""
expect condensed(samples.fractures, "rib") == "+rib"

expect condensed(samples.fractures, "{plain_fractures} pathological pathological_ulna")
  == "+fracture*"

expect condensed(samples.fractures, plain_fractures) == "+fracture* -pathological*"

test "a term is excluded alone if something beneath it is picked" {
  expect condensed(samples.fractures, "{plain_fractures} pathological_ulna")
    == "+fracture* -pathological"
}

test "an excluded term is a branch, even if it has nothing beneath it" {
  expect condensed("FX; ANK FX; DENT FX; HIP FX; RIB FX", "FX ANK HIP RIB") == "+FX* -DENT*"
}

test "an exclusion is for a single term only if something beneath it is picked" (
  drawn: DrawnRelease,
  picks: [Bool; 9],
) {
  entries = drawn.entries()
  release = Hierarchy.of(entries)
  is_picked = picks[..release.terms.size]
  picked = samples.flagged(release, is_picked)
  for rule in condense(release, is_picked).filter(each => each.action == :exclude) {
    expect (rule.scope == :term)
      == picked.any(code => samples.model_is_within(entries, code, rule.code))
  }
}

test "one branch from elsewhere excludes terms that are scattered through the list" {
  outline = """
    top; fracture top; open top; arm fracture; leg fracture; rib fracture;
    open_arm arm open; open_leg leg open; open_rib rib open
    """
  expect condensed(outline, "fracture arm leg rib") == "+fracture* -open*"
}

test "one branch excludes those terms even if their heading wasn't picked" {
  outline = """
    top; fracture top; open top; arm fracture; leg fracture; rib fracture; hip fracture;
    toe fracture; open_arm fracture open; open_leg fracture open; open_rib fracture open
    """
  expect condensed(outline, "arm leg rib hip toe") == "+fracture* -fracture -open*"
}

test "a picked branch isn't passed over for other parents of its children" {
  outline = """
    fracture; arm; leg; a fracture arm; b fracture arm; c fracture arm;
    d fracture leg; e fracture leg; f fracture leg
    """
  expect condensed(outline, "fracture a b c d e f") == "+fracture*"
}

// Condenses the outline as it's written, in reverse and in some other orders of loading. Returns
// each answer that it got, once.
fn in_any_order(outline: Str, is_picked: fn(Str) -> Bool) -> List<Text> {
  var entries = samples.entries(outline), rng = random.new(1), answers = List<Text>()
  for round in 0..6 {
    release = Hierarchy.of(entries)
    definition = condense(release, release.terms.map(term => is_picked(term.code)))
    answers.push_unique(samples.written(definition))
    if round == 0 { entries.reverse() } else { rng.shuffle(edit entries) }
  }

  answers
}

// Returns `count` lines of an outline, for terms whose codes begin with `stem`.
fn several(count: Size, stem: Str, parents: Str) -> Text {
  List.filled_by(count, number => "; {stem}_{number} {parents}").join("")
}

test "a branch whose heading wasn't picked isn't passed over for its terms' other parents" {
  outline = "FX; ARM; LEG{several(3, "A", "FX ARM")}{several(3, "L", "FX LEG")}"
  expect in_any_order(outline, code => code.has('_')) == ["+FX* -FX"]
}

test "nor is it passed over for a thousand of those" {
  var outline = "FX"
  for site in 0..1000 { outline.add("; S{site}") }
  for site in 0..1000 { outline.add(several(10, "F{site}", "S{site} FX")) }
  expect in_any_order(outline, code => code.has('_')) == ["+FX* -FX"]
}

test "nor for a broader branch, which has those parents too" {
  var outline = "ROOT; FX ROOT"
  for site in 0..100 {
    outline.add("; S{site} ROOT{several(10, "FX{site}", "S{site} FX")}")
    outline.add(several(2, "SPRAIN{site}", "S{site}"))
  }

  expect in_any_order(outline, code => code.starts_with("FX") and code != "FX") == ["+FX* -FX"]
}

test "kinds that cut across many sites are excluded by kind, and not by site" {
  var outline = "FX; OPEN; PATH"
  for site in 0..20 {
    outline.add("; S{site}{several(25, "OPEN{site}", "FX OPEN S{site}")}")
    outline.add("; PATH{site} FX PATH S{site}{several(25, "FX{site}", "FX")}")
  }

  expect in_any_order(outline, code => code.starts_with("FX")) == ["+FX* -OPEN* -PATH*"]
}

test "a term isn't a branch if another branch already has all that's beneath it" {
  outline = "FX; JAW; HIP FX; DENT FX JAW"
  expect in_any_order(outline, _ => true) == ["+FX* +JAW"]
  expect preferred(outline, "FX JAW HIP DENT") == "+FX* +JAW*"
}

test "a search that runs out of work still gives an exact definition" {
  expect condensed("a; b a; c b; d c", "a b c d", max_links: 1) == "+a*"
  expect condensed("a; b a; c b; d c; e", "a b c d e", max_links: 1) == "+a +b +c* +e"
}

test "a condensed definition is exact, and no longer than the list" (
  drawn: DrawnRelease,
  picks: [Bool; 9],
) {
  entries = drawn.entries()
  release = Hierarchy.of(entries)
  is_picked = picks[..release.terms.size]
  definition = condense(release, is_picked)
  expect samples.model_expand(entries, definition) == samples.flagged(release, is_picked)
  expect definition.size <= is_picked.count(flag => flag)
}

type FewTerms = Int where 0 <= it <= 8
data DrawnSite { plain: FewTerms, of_each_kind: [FewTerms; 2], is_heading_picked: Bool }

// Fractures are grouped by site, and some are also of a kind that's unwanted, such as open ones.
test "a list of one branch but for some kinds takes no more rules than its author would write" (
  sites: [DrawnSite; 3],
  is_top_picked: Bool,
) {
  var outline = "root; fracture root; kind0 root; kind1 root"
  var written = if is_top_picked { "" } else { "-fracture " }
  for number, site in sites {
    outline.add("; site{number} fracture")
    if not site.is_heading_picked { written.add("-site{number} ") }
    for at in 0..site.plain { outline.add("; plain{number}_{at} site{number}") }
    for kind, count in site.of_each_kind {
      for at in 0..count {
        outline.add("; other{number}_{kind}_{at} site{number} kind{kind}")
      }
    }
  }

  release = samples.outlined(outline)
  definition = samples.definition("{written}+fracture* -kind0* -kind1*")
  expect condense(release, rules.expand(release, definition)).size <= definition.size
}

// Here the sites are outside the branch, so each unwanted term could be excluded by its site too.
test "kinds that every site has take no more rules than their author would write" (
  site_count: FewTerms,
  of_each_kind: [FewTerms; 3],
  is_top_picked: Bool,
  has_other_pick: Bool,
) {
  var outline = "other; fracture; kind0; kind1; kind2{several(20, "plain", "fracture")}"
  for site in 0..site_count {
    outline.add("; site{site}")
    for kind, count in of_each_kind {
      outline.add(several(count, "unwanted{site}_{kind}", "fracture site{site} kind{kind}"))
    }
  }

  var written = "+fracture* -kind0* -kind1* -kind2*"
  if not is_top_picked { written.add(" -fracture") }
  if has_other_pick { written.add(" +other") }
  picked = samples.model_expand(samples.entries(outline), samples.definition(written))
  for answer in in_any_order(outline, code => picked.has(code)) {
    expect answer.words().count() <= written.words().count()
  }
}

type GroupSize = Int where 0 <= it <= 4
data DrawnHeading { is_beneath: [Bool; 5], is_picked: Bool }
data DrawnGroup { size: GroupSize, is_beneath: [Bool; 5], is_picked: Bool }

// Five headings, and groups of terms that each have any of those as their parents. A group is large
// enough for a branch to be worth a rule, which few of a DrawnRelease's are.
data DrawnPicks { headings: [DrawnHeading; 5], groups: [DrawnGroup; 5], order_seed: u8 }

fn heading_codes(is_beneath: [Bool]) -> Text {
  List.filled_by(is_beneath.size, at => if is_beneath[at] { " h{at}" } else { "" }).join("")
}

// Returns the entries in a drawn order of loading, and the picked codes in order.
fn DrawnPicks.sample(self) -> (List<Entry>, List<Text>) {
  var outline = "", picked = List<Text>()
  for at, heading in @headings {
    outline.add("; h{at}{heading_codes(heading.is_beneath[..at])}")
    if heading.is_picked { picked.push("h{at}") }
  }

  for at, group in @groups {
    outline.add(several(group.size, "g{at}", heading_codes(group.is_beneath)))
    if group.is_picked {
      picked.append(List.filled_by(group.size, number => "g{at}_{number}"))
    }
  }

  var entries = samples.entries(outline), rng = random.new(@order_seed)
  rng.shuffle(edit entries)
  (entries, picked.sorted())
}

fn condensed_picks(entries: [Entry], picked: [Text]) -> List<Rule> {
  of_codes(Hierarchy.of(entries), picked.map(code => samples.code(code)), false)
    else panic("they're all terms")
}

test "a definition is never longer than any branch that has every pick, less its other terms" (
  drawn: DrawnPicks,
) {
  (entries, all_picked) = drawn.sample()
  for top in entries.filter(entry => entry.code.starts_with("h")) {
    branch = samples.model_expand(entries, samples.definition("+{top.code}*"))
    picked = all_picked.filter(code => branch.has(code))
    definition = condensed_picks(entries, picked)
    expect samples.model_expand(entries, definition) == picked
    expect definition.size <= 1 + (branch.size - picked.size)
  }
}

fn expect_nothing_needless(entries: [Entry], picked: [Text]) {
  definition = condensed_picks(entries, picked)
  expect samples.model_expand(entries, definition) == picked
  for at, rule in definition {
    var others = copy definition
    _ = others.remove(at)
    expect samples.model_expand(entries, others) != picked
    if rule.action == :include and rule.scope == :branch {
      expect samples.model_expand(entries, others + [Rule { ..rule, scope: :term }]) != picked
    }
  }
}

test "no included branch could be a term, and no rule could be dropped" (drawn: DrawnPicks) {
  (entries, picked) = drawn.sample()
  expect_nothing_needless(entries, picked)
  expect_nothing_needless(entries, entries.map(entry => "{entry.code}").sorted())
}

// Tries every definition of up to `size` more rules from `choices`.
fn can_define(entries: [Entry], codes: [Text], chosen: [Rule], choices: [Rule], size: Int) -> Bool {
  if samples.model_expand(entries, chosen) == codes { return true }
  if size == 0 { return false }
  for at, rule in choices {
    if can_define(entries, codes, chosen + [rule], choices[at + 1..], size - 1) { return true }
  }

  false
}

test "in a tree, no definition is shorter" (parents: [u8; 7], picks: [Bool; 7]) {
  var outline = "t0"
  for number in 1..7 { outline.add("; t{number} t{Int(parents[number]) % number}") }
  entries = samples.entries(outline)
  release = Hierarchy.of(entries)
  choices = entries.flat_map(entry => {
    samples.definition("+{entry.code} +{entry.code}* -{entry.code} -{entry.code}*")
  })

  size = condense(release, picks).size
  expect size == 0
    or not can_define(entries, samples.flagged(release, picks), [], choices, size - 1)
}

// ## Preferring branches

fn preferred(outline: Str, codes: Str) -> Text {
  picks = codes.words().map(word => samples.code(word))
  samples.written(of_codes(samples.outlined(outline), picks, true) else panic("they're all terms"))
}

test "a term stays single if its branch would bring in one that wasn't picked" {
  expect preferred("FX; HIP FX; RIB FX; SPRAIN", "FX SPRAIN") == "+FX +SPRAIN*"
  expect preferred("FX; HIP FX; NECK HIP; BASE NECK", "HIP NECK") == "+HIP +NECK"
}

test "an excluded term stays single if its branch would take out one that was picked" {
  expect preferred("FX; ANK FX; HIP FX; RIB FX", "ANK HIP RIB") == "+FX* -FX"
}

test "a term becomes a branch if what's beneath it is picked, or excluded by any rule" {
  fractures = "FX; ANK FX; HIP FX; RIB FX; TOE FX; JAW"
  expect preferred("{fractures}; DENT FX JAW", "FX ANK HIP RIB TOE JAW DENT") == "+FX* +JAW*"
  expect preferred("{fractures}; DENT FX JAW; ROOT DENT", "FX ANK HIP RIB TOE JAW ROOT")
    == "+FX* +JAW* -DENT"
}

// Tries each rule as a branch by itself, and keeps that if the same terms are listed.
fn model_widened(entries: [Entry], definition: [Rule]) -> List<Rule> {
  listed = samples.model_expand(entries, definition)
  List.filled_by(definition.size, at => {
    var tried = copy definition
    tried[at].scope = :branch
    if samples.model_expand(entries, tried) == listed { tried[at] } else { definition[at] }
  })
}

test "preferring branches widens just the rules that it can, and the definition stays exact" (
  drawn: DrawnRelease,
  picks: [Bool; 9],
) {
  entries = drawn.entries()
  release = Hierarchy.of(entries)
  picked = samples.flagged(release, picks[..release.terms.size])
  codes = picked.map(code => samples.code(code))
  plain = of_codes(release, codes, false) else panic("they're all terms")
  definition = of_codes(release, codes, true) else panic("they're all terms")
  expect plain == condense(release, picks[..release.terms.size])
  expect definition == model_widened(entries, plain)
  expect samples.model_expand(entries, definition) == picked
}
