# Reviews

## 2027-01-09, of 41f657c

Two bugs, both in the rules that condensing chooses. Every condensed definition was exact. No
approved list was wrong or changed, no data was lost, and nothing panicked.

Below, `+X*` includes the branch X, and `+X` the term alone. `-X*` and `-X` exclude them. A term has
no parents unless they're given, and terms are loaded in the order given.

### 1. One branch condenses to hundreds of rules, if its terms have second parents
**Input.** Load FX, ARM and LEG, then A1, A2 and A3 under FX and ARM, and L1, L2 and L3 under FX and
LEG. Condense those six fractures, without the heading FX.

**Right answer.** Two rules, as in `+FX* -FX`. SPEC.md asks for "a few branch rules". README.md says
that a definition is no longer than an author's own "for one branch less some kinds, with or without
its headings". NOTES.md allows one that isn't the shortest, but this one grows with the list.

**What it did.** `+ARM* +LEG* -ARM -LEG`. That list was approved, and the next release added RIB
under FX and SPRAIN under ARM. The report had SPRAIN entering, and said nothing of RIB.

In these larger cases, the picks are the expansion of the author's rules. `prefer_branches` made no
difference to the counts.

| Release | Picks | Author's rules | Rules given |
|-|-|-|-|
| FX, then the sites S0 to S999, then for each site 10 terms under it and FX | 10,000 | `+FX* -FX` | 2,000 |
| The same, with FX loaded after the sites | 10,000 | `+FX* -FX` | 2, which is right |
| ROOT, with FX and 100 sites under it. Each site has 10 terms that are also under FX, and 2 that aren't. Six orders of loading gave the same count | 1,000 | `+FX* -FX` | 303, the first being `+ROOT*` |
| FX, OPEN, PATH and 20 sites. For each site, 25 terms under FX, OPEN and the site, one under FX, PATH and the site, and 25 under FX alone | 501 | `+FX* -OPEN* -PATH*` | 21 |

### 2. A branch is written where it saves no rule, without `prefer_branches` (minor)
**Input.** Load FX, JAW, HIP under FX, and DENT under FX and JAW. Condense all four, with no option.

**Right answer.** `+FX* +JAW`. NOTES.md says "Without `prefer_branches`, an included term is written
as a branch only if that saves rules", and FX already brings in DENT.

**What it did.** `+FX* +JAW*`, so the list would be offered later kinds of JAW, which nobody asked
for. With JAW loaded before FX, it gave the right answer. Of 15,000 drawn requests, 325 rules were
needless branches of this kind.

Mending either bug would change what condensing gives without the option, which rule 17 of NOTES.md
forbids. That rule came from the ticket for `prefer_branches`, and may have been meant for it alone.

### Gaps for the owner to decide
Each of these was tried. All but the first are already in README.md or NOTES.md.
- **Reading large lists holds up small ones.** While one account made 16 reads of an approved list of
  a million terms, reading a list of one term took 6 to 10 s. Beside 30 it took 16 s, and beside 8,
  under 0.1 s. Every read succeeded. Rule 8 says "promptly", but names no such crowd.
- **A report stops at the first changed link on a path.** A list is `+FX* -LES*`, with HIP under FX. A
  release links HIP to PATH, and PATH to LES. HIP leaves, and `links` has only HIP to PATH, though no
  rule names PATH and both links were needed. A ticket defined it so, but rule 4 says "every".
- **A new name isn't a difference.** A release renamed FX to "Asthma". The report was empty, and once
  it was accepted, the list had "Asthma". A reviewer would miss a code that's reused.
- **`prefer_branches` can still miss new kinds.** With HIP and RIB under FX, picking FX alone gives
  `+FX`. No report mentions a later TOE under FX. This is the open question in NOTES.md.
- **A mistake in approved rules waits for a release.** An amendment on the same one gets `not_later`.
- **An admin can act as a reviewer,** by replacing that reviewer's token, and keeping the new one.
- **A reviewer can accept a report that can't be shown.** On 4 GB, replacing 20,000 terms that each
  have 100 parents and a code of 100 characters, mostly quotes, gave 507. Accepting it gave 201.
- **Size can get a valid request refused.** With 794,000 long codes made of quotes, condensing gave
  135 MB, and expanding that got 413. Of 14 loads of 111 MB at once, on 4 GB, three got 503.

### What was tried
All of it was on the built server, with Postgres 15.
- 24,000 drawn sets of picks against a model, 15,000 of them with and without `prefer_branches`.
- 300 drawn histories of six releases against a model: reports, links, impacts, amendments and every
  version. Each amendment was raced by two approvals, a rejection, a withdrawal and an acceptance.
- Codes such as `NULL`, `{a,b}` and `\N`, odd Unicode, mistyped fields, bad ids and cursors, strangers,
  and repeats with an `Idempotency-Key`.
- A server killed during a load, which was then sent again to two copies at once. It was saved once.
- On 4 GB: the longest names, codes and lists of parents, a chain and a cycle of a million terms, and
  5 million unknown codes. An impact on 100 lists, nearly all of 400,000 rules, took 46 s.
- Crowds of readers and loads, stalled uploads and downloads, and abandoned requests.
