# Notes

## Open questions
- **May an approved list's rules be edited?** SPEC.md lets an approved list change only when a
  reviewer accepts a release's differences, so they may not. If those differences are unwanted, the
  list stays on its release, and an author drafts a new list.
- **How few is "a few branch rules"?** Finding the fewest is a set-cover problem once terms have
  several parents. So the service looks for a short definition, which may not be the shortest.

## Rules that must always hold
1. A list has every term that its rules include and don't exclude, and no other.
2. An excluded term stays out, even when another parent leads to it.
3. A condensed definition expands to exactly the codes that were picked.
4. A reviewer is shown every term that a new release brings in or takes out, and the changed link
   responsible.
5. An approved list never changes until a reviewer accepts the new release's differences.
6. A reviewer approves exactly what they were shown, even if someone else acts at the same time.
7. A release is loaded whole or not at all, and never changes afterward.
