// The routes that expand a definition and condense a list of codes. Neither saves anything.
import error
import json { Json }
import server/http { Request, SignedIn }
import server/verbs { Verbs }
import ./access { Credential }
import ./api
import ./condense
import ./hierarchy { Code, Hierarchy }
import ./releases
import ./rules { Member, Rule }

pub fn add_routes(edit router: http.Router<Credential>) {
  router.with(api.heavy, group => {
    group.read("POST /releases/:id/expand", expand)

    // Rules are longer than codes, and the other routes have to take back whatever this one gives.
    group.with(http.Options { max_body: 64 << 20 }, picking => {
      picking.read("POST /releases/:id/condense", condense_codes)
    })
  })
}

pub data Definition { rules: List<Rule> }
pub Definition is Json { is_saved = true }

data Expansion is Json { terms: List<Member> }
data Picks is Json { codes: List<Code>, prefer_branches: Bool = false }

fn expand(_: SignedIn<Credential>, request: Request, id: Int, definition: Definition) -> Expansion {
  release = releases.find(id).read_hierarchy()
  check_codes(release, definition.rules)
  Expansion { terms: request.compute(() => rules.members(release, definition.rules)) }
}

fn condense_codes(_: SignedIn<Credential>, request: Request, id: Int, picks: Picks) -> Definition {
  release = releases.find(id).read_hierarchy()
  condensed = request.compute(() => condense.of_codes(release, picks.codes, picks.prefer_branches))
  Definition { rules: condensed else fail unknown_codes(release.unknown(picks.codes)) }
}

// A rule whose code is mistyped would do nothing, and so let in what it was meant to exclude.
pub fn check_codes(release: Hierarchy, definition: [Rule]) {
  unknown = release.unknown(definition.map(rule => rule.code))
  if not unknown.is_empty() { fail unknown_codes(unknown) }
}

fn unknown_codes(codes: [Code]) -> error.Error {
  api.about_terms(error.new(422, "these codes aren't in the release", code: "unknown_code"), codes)
}
