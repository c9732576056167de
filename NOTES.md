# Notes

## Open questions
None.

## Rules that must always hold
1. A list has every term that its rules include and don't exclude, and no other.
2. An excluded term stays out, even when another parent leads to it.
3. A condensed definition expands to exactly the codes that were picked. If one branch has them all,
   it's never longer than including that branch and excluding each other term in it, unless the
   search reaches its limit of work.
4. A reviewer is shown every term that a new release brings in or takes out. Every changed link
   that's responsible is in the report's `links`, and no other link is. An amendment's `links` are
   for just the terms that both it and the release alone would move.
5. An approved list never changes until a reviewer accepts the new release's differences, as they
   are or by approving an amendment.
6. A reviewer approves exactly what they were shown, even if someone else acts at the same time.
7. A release is loaded whole or not at all, and never changes afterward.
8. An approved list can be read promptly from the moment that a reviewer approves or accepts it,
   however many releases came before, and without anyone tending the database.
9. Each version gives exactly the rules and terms that were approved, with the terms in order of code
   and with the names that they had in that version's release.
10. A valid release loads, whatever reviewers and other terminologists are doing meanwhile, so no
    report makes one fail. But a large body that finds no room for 30 s gets 503, and has to be sent
    again.
11. The order of a vocabulary's releases never changes once it's been seen.
12. Once an account's token has been replaced, or `ADMIN_TOKEN` changed for account 1, no earlier
    token signs in as that account.
13. Approving an amendment changes the list by exactly the `entering` and `leaving` that its report
    showed, whoever else acts at the same time.
14. An amendment that isn't approved changes no list, and every earlier version keeps its terms,
    names and rules.
15. A list has at most one open amendment. An amendment is never edited, it's closed only once, and
    its report stays the same for good.
16. Preferring branches never adds, drops or reorders a rule, and changes no action or code. It
    never changes which terms a list has today.

## Other rules
- An exclusion wins even over a rule that includes the term by name.
- An approved list's rules are never edited in place. If a release's differences are unwanted, the
  list stays on its release, or an author proposes an amendment for the new one.
- A version has the rules of the last amendment that made a version up to it, or else the draft's.
  Reports, impacts and acceptances use the rules in force. The draft stays as first approved.
- A proposal is refused wherever accepting its version and release would be. A wrong version or
  release is reported before `amendment_open`, and that before `unknown_code`.
- An amendment may keep a rule whose code its release lacks, if the version in force has that rule.
  It may also have no rules, or the same ones. Its rules are kept in the order sent, with any repeats.
- An open amendment holds up acceptances of every release, and not just its own. So it's in the
  list's impact row for each, whose counts are still those of the rules in force.
- In an amendment's report, a term that leaves has its name in the version that's amended, even if
  it's a rule that takes it out.
- An account keeps its one role, so a list's author can't review it. An admin only manages accounts.
  To shut someone out, replace their token. That also refuses any write of theirs that's still being
  sent or is waiting its turn, but one whose transaction has begun may finish.
- Everyone who is signed in may read every vocabulary and list. Any author may edit any draft, and
  propose or withdraw an amendment to any list.
- Vocabularies and lists have unique names, and a vocabulary's releases have unique labels.
- A release is later than another if it was loaded later, whatever their labels say. A list may skip
  releases, but can't go back or move to another vocabulary. A release can't be deleted.
- When two loads of one vocabulary overlap, one waits for the other, and either may be the later
  release. If they have the same label, the one that waited gets `label_taken`.
- Work on small releases, and reading an approved list, wait for neither loads nor large work. Beside
  them, a load takes at most about twice as long as it does alone.
- Work is small if each of its releases has at most 10,000 terms, and it can't need over 64 MiB. Very
  long names, or a great many links or rules, make it large. A crowd of small work takes turns.
- With its usual 16 connections, a copy of the server stores up to 7 releases of over 64 KiB at
  once, and 3 smaller ones. Any more wait their turn. A small load only waits for a large one if
  they're of the same vocabulary.
- Large loads also take turns by memory, and so does large work, in order of arrival. A load is
  refused for its flaws only once its turn comes.
- Where memory may not hold both, large loads and large work wait for each other, in order of arrival.
  They go together if the most that the work could need fits in a quarter of the memory. A report is
  taken to need as much as if every term were replaced, and the loads' bodies have to fit with it.
- A load waits for such work before its body is read. After 25 s it goes ahead of any that hasn't
  begun, and a report that's still in its way gets 503. Until it's read, a body that doesn't state
  its size counts as the largest.
- Work on a release is given up after 5 minutes, or a load after 10, counting the wait for its turn.
  Large work gets 503 if its turn hasn't come with 15 s left.
- If a copy of the server freezes or is cut off in the middle of a write, other writes to that list
  or vocabulary wait for up to 20 s, until the database gives it up.
- A release is refused whole if it has a repeated code, a parent that isn't a term, or a cycle. It
  may have several roots. A parent that's listed twice makes one link.
- A term is the same in two releases if its code is. Codes are case-sensitive, and have 1 to 100
  printable ASCII characters with no spaces. A term that's only renamed isn't a difference.
- A release may have 1,000,000 terms and 2,000,000 links, in 128 MiB. A term may list 100 parents,
  and its name may have 4,096 characters. Other names may have 200. Picked codes may take 64 MiB,
  and rules 128 MiB. The limits on parents and links count a parent each time that it's listed.
- A draft, or a definition to expand, is refused if a rule names a code that its release lacks. If
  a later release retires that code, the rule does nothing there, and a report lists it under
  `idle_rules`.
- A report gives a term one link for each parent that it came or went by: the link to that parent if
  it changed, and otherwise one changed link above it.
- A report doesn't blame a new link to an included branch if the term was included anyway, nor the
  loss of one if it still is.
- A list stays on its release until a reviewer accepts another, even if no term would move. A
  release's differences are accepted all together, unless an amendment changes them.
- A condensed definition is exact on the release that it was made for. It should be short, but
  needn't be the shortest possible. On a very deep or tangled hierarchy, the search for branches stops
  after a fixed amount of work, and the definition is longer but still exact.
- Without `prefer_branches`, no included branch is given that could be a `term` rule with no change to
  the list. Where either of two could, it may be either. With or without it, an excluded term is
  written as a branch, even if it has nothing beneath it, unless something beneath it was picked.
- With `prefer_branches`, an included term is written as a branch if everything beneath it was picked
  or is excluded by another rule. Each rule is judged by itself, so one that has to stay `term` holds
  back no other.
