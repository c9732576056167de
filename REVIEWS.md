# Reviews

These describe the commits that they name. Bugs 1 to 4 have since been fixed.

## 2027-01-09, of 41f657c

Two bugs, both in the rules that condensing chooses. Every condensed definition was exact. No
approved list was wrong or changed, no data was lost, and nothing panicked.

Below, `+X*` includes the branch X, and `+X` the term alone. `-X*` and `-X` exclude them. A term has
no parents unless they're given, and terms are loaded in the order given.

### 1. One branch condenses to hundreds of rules, if its terms have second parents
**Input.** Load FX, ARM and LEG, then A1, A2 and A3 under FX and ARM, and L1, L2 and L3 under FX and
LEG. Condense those six fractures, without the heading FX.

**Right answer.** Two rules, as in `+FX* -FX`. SPEC.md asks for "a few branch rules". README.md says
that a definition is no longer than an author's own "for one branch less some kinds, with or without
its headings". NOTES.md allows one that isn't the shortest, but this one grows with the list.

**What it did.** `+ARM* +LEG* -ARM -LEG`. That list was approved, and the next release added RIB
under FX and SPRAIN under ARM. The report had SPRAIN entering, and said nothing of RIB.

In these larger cases, the picks are the expansion of the author's rules. `prefer_branches` made no
difference to the counts.

| Release | Picks | Author's rules | Rules given |
|-|-|-|-|
| FX, then the sites S0 to S999, then for each site 10 terms under it and FX | 10,000 | `+FX* -FX` | 2,000 |
| The same, with FX loaded after the sites | 10,000 | `+FX* -FX` | 2, which is right |
| ROOT, with FX and 100 sites under it. Each site has 10 terms that are also under FX, and 2 that aren't. Six orders of loading gave the same count | 1,000 | `+FX* -FX` | 303, the first being `+ROOT*` |
| FX, OPEN, PATH and 20 sites. For each site, 25 terms under FX, OPEN and the site, one under FX, PATH and the site, and 25 under FX alone | 501 | `+FX* -OPEN* -PATH*` | 21 |

### 2. A branch is written where it saves no rule, without `prefer_branches` (minor)
**Input.** Load FX, JAW, HIP under FX, and DENT under FX and JAW. Condense all four, with no option.

**Right answer.** `+FX* +JAW`. NOTES.md says "Without `prefer_branches`, an included term is written
as a branch only if that saves rules", and FX already brings in DENT.

**What it did.** `+FX* +JAW*`, so the list would be offered later kinds of JAW, which nobody asked
for. With JAW loaded before FX, it gave the right answer. Of 15,000 drawn requests, 325 rules were
needless branches of this kind.

Mending either bug would change what condensing gives without the option, which rule 17 of NOTES.md
forbids. That rule came from the ticket for `prefer_branches`, and may have been meant for it alone.

### Gaps for the owner to decide
Each of these was tried. All but the first are already in README.md or NOTES.md.
- **Reading large lists holds up small ones.** While one account made 16 reads of an approved list of
  a million terms, reading a list of one term took 6 to 10 s. Beside 30 it took 16 s, and beside 8,
  under 0.1 s. Every read succeeded. Rule 8 says "promptly", but names no such crowd.
- **A report stops at the first changed link on a path.** A list is `+FX* -LES*`, with HIP under FX. A
  release links HIP to PATH, and PATH to LES. HIP leaves, and `links` has only HIP to PATH, though no
  rule names PATH and both links were needed. A ticket defined it so, but rule 4 says "every".
- **A new name isn't a difference.** A release renamed FX to "Asthma". The report was empty, and once
  it was accepted, the list had "Asthma". A reviewer would miss a code that's reused.
- **`prefer_branches` can still miss new kinds.** With HIP and RIB under FX, picking FX alone gives
  `+FX`. No report mentions a later TOE under FX. This is the open question in NOTES.md.
- **A mistake in approved rules waits for a release.** An amendment on the same one gets `not_later`.
- **An admin can act as a reviewer,** by replacing that reviewer's token, and keeping the new one.
- **A reviewer can accept a report that can't be shown.** On 4 GB, replacing 20,000 terms that each
  have 100 parents and a code of 100 characters, mostly quotes, gave 507. Accepting it gave 201.
- **Size can get a valid request refused.** With 794,000 long codes made of quotes, condensing gave
  135 MB, and expanding that got 413. Of 14 loads of 111 MB at once, on 4 GB, three got 503.

### What was tried
All of it was on the built server, with Postgres 15.
- 24,000 drawn sets of picks against a model, 15,000 of them with and without `prefer_branches`.
- 300 drawn histories of six releases against a model: reports, links, impacts, amendments and every
  version. Each amendment was raced by two approvals, a rejection, a withdrawal and an acceptance.
- Codes such as `NULL`, `{a,b}` and `\N`, odd Unicode, mistyped fields, bad ids and cursors, strangers,
  and repeats with an `Idempotency-Key`.
- A server killed during a load, which was then sent again to two copies at once. It was saved once.
- On 4 GB: the longest names, codes and lists of parents, a chain and a cycle of a million terms, and
  5 million unknown codes. An impact on 100 lists, nearly all of 400,000 rules, took 46 s.
- Crowds of readers and loads, stalled uploads and downloads, and abandoned requests.

## 2027-01-09, a second review, of 051149e

This looked where the first didn't. The code is the same, so both bugs above are still open. It found
two more, both when large loads and large reports meet. No answer was wrong, and no data was lost.

Both use a server with `STET_MEMORY=4G`, for which README.md gives its limits, and these releases:
- **A** has ROOT, and C1 to C999999. Cn is under C(n/8), rounded down, with ROOT in place of C0. Its
  name is "Invented clinical finding number n of the left side". The body has 106 MB.
- **B** is the same, with D in place of C, so it replaces every term but ROOT.

Load A and then B into one vocabulary, and approve `+ROOT*` on A. By itself,
`GET /lists/1/differences/2` gives a report of 562 MB in 12 s.

### 3. One reviewer's report makes a valid load fail with 500
**Input.** Send A to eight other vocabularies at once. Two seconds later, ask for that report, and ask
once more when it's refused.

**Right answer.** Eight replies of 201, as there are without the report. Rule 10 of NOTES.md says "A
valid release loads, whatever reviewers and other terminologists are doing meanwhile". Its one
exception is a 503 for a body that finds no room, and README.md gives room for about ten of these.

**What it did.** In three runs of three, one load got 500, "this needs more than a request's memory
limit of 2147483648 bytes: it may have been done, so check before you try again". It wasn't saved.
With 1.5 million links in each release, three of the eight failed. With six loads, none did.

A load with no other beside it can fail the same way. Two releases had 30,000 terms each, with names
of 4,000 characters. A load of a million terms got that 500 beside 16 reports on them, though each
report was empty. That happened in one of eight runs, which had 8 to 30 reports.

### 4. A reviewer is refused a report because of loads
**Input.** The same, with five, six or eight loads.

**Right answer.** The report. NOTES.md says "Reviewers and authors aren't refused or kept waiting
because of a load", and README.md says "4 GB is enough to replace a million terms with short codes".
README.md's 503 is for a request's body, and this request has none.

**What it did.** It worked for 7 to 13 s, and then gave 503, "it can't be done now". Beside six or
eight loads, all eight tries were refused. Beside five, the second try worked. Beside four, it gave the
report, but refused one of 721 MB. A report of 85 MB was given even beside ten.

### More gaps for the owner to decide
Each of these was tried.
- **Long names get reports refused.** README.md says that turns underestimate them. On the releases of
  30,000 terms above, 8 reports at once all worked. Of 12, up to 2 got 503, and of 30, up to 20.
- **A slow download gets another reviewer refused.** Two asked for the report of 562 MB, and one read
  it at 5 MB a second. The other got 503. Approved lists could still be read.
- **Restoring a backup brings back a replaced token.** It then accepted a release. Rule 12 makes no
  exception, and README.md says nothing of backups.
- **Plain SQL can change the rules of an approved version.** The database took an inserted amendment
  that was already `approved`, and the version in force then showed its rules beside the old terms.
  No route does that. But README.md says that the database "commits an approval only with its version".
- **A mistyped filter lists every term.** `/releases/:id/terms?parents=FX` and `?code=` both give the
  whole release with 200, though a mistyped name in a body gets 400.
- **A NUL in a name refuses a release without saying where.** The reply is 400, "a value is invalid".

### What was tried
All of it was on the built server, with Postgres 15. Nothing but the above went wrong.
- 200 lists taken through six releases on two copies, with `Idempotency-Key`, while 200 busy database
  connections were cut. Each write was done once, and each list moved just as its report said.
- A kill and a SIGTERM during a load, and a kill during an acceptance, each retried with its key.
- Upgrading databases that the builds fd249d4 and ac7843f wrote, starting those builds again, which
  was refused, and then a dump and a restore. `SQL_POOL` of 1, 2, 3 and 5, with 20 callers.
- 1,500 sets of picks on forests of up to 2,000 terms, each of which condensed to the fewest rules.
  14,400 with several parents, none of which had a rule that could be dropped.
- Paging and searching by every character that a code may have, accented and Cyrillic names, and all
  3,500 pages of a branch in a twelfth release, for which Postgres had no statistics.
- Repeated JSON keys, bad UTF-8, gzip, 30 million links, 13 million picks, and rejecting, withdrawing
  and approving amendments of 2.75 million rules.
- Loads beside 40 reads of a million-term list, drafts beside 11 loads, and 64 tangled condensings.
