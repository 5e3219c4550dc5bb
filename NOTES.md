# Notes

## Open questions about the spec
None.

## Rules that must always hold
1. A size is approved only if each of its rows uses exactly the stitches left by the row before it. The first row uses the stitches that were cast on.
2. The app points to the first row that fails, in each size.
3. Only a pattern's designer can change it, send it, take it back or delete it. Not even an admin can.
4. A correction cancels approval for the sizes whose instructions changed, and for no others. A returned size likewise stays returned until its own instructions change.
5. Only an editor approves or returns a size, in their own name, and never on a pattern of their own.
6. An editor never approves or returns instructions that have changed since they were on the screen.
7. A designer sees only their own patterns, and never another designer's. Editors also see those that have been sent to them, and nobody sees another's draft. Once a pattern is taken back, editors learn nothing more of it until it's sent again.
8. Nobody rewrites a pattern's history, or adds to it in someone else's name.
9. Taking a pattern back and resending it never gets a correction past an editor's warning.
10. While a pattern is sent or has a decision on it, its history shows every change to its details.
11. Hiding a pattern from the chart changes nothing in it, and shows nobody a draft.

## Other rules
- Anyone who joins is a designer. An admin makes people editors. Editors and admins can design too, and an admin is also an editor.
- `m1` and `yo` use no stitch and make one. `kfb` uses one and makes two.
- A pattern is one piece, so a back and a sleeve are two patterns.
- A size's instructions are its name, its cast-on, and the stitches and notes of the rows that it works. The title, the issue, the description and the rows' numbers aren't part of them. So renaming a size cancels its approval, and renumbering its rows doesn't.
- A stitch or a repeat that's worked 0 times isn't in that size's instructions.
- A size can skip a row, and its count then carries over. That has to be said outright: a row of zeros isn't skipped, and fails.
- A size with no rows can't be approved.
- The count isn't followed past a size's first mistake, since one wrong number would make later rows look wrong too.
- A pattern that doesn't add up can still be saved and sent.
- Undoing a correction doesn't bring an approval back.
- If a size's instructions change while an editor has its screen open, their next Approve or Return is stopped once, with a warning. That includes a change made while the pattern was taken back, or their session had ended. Reopening the screen stops nothing, and an untouched one is reloaded when its session ends, which counts as reopening it. If an approved size is corrected while it's in view, the Approve button that then first appears isn't stopped.
- A size that's changed and then changed back can still be decided on from the screen that showed it before.
- Returning a size takes a note. Once its instructions change, it's back with the editors.
- "What has changed since" gives each changed or added row the number that it has today. A removed row goes by the row that it came after, or the cast-on. A row that was only renumbered isn't a change, and where identical rows leave it unclear which was added or removed, any of them may be named. It also shows a new name, cast-on or note.
- Any editor can replace an earlier decision on a size, including someone else's.
- A pattern is ready when it has been sent and all its sizes are approved.
- A pattern that's taken back is a draft again, and keeps its decisions. Only a draft can be deleted, and its history goes with it. A designer may take back and delete even a ready pattern.
- In each row, a new size copies the size before it, or the old first size if it's put at the front.
- A row's note is only text. A repeat that's written there, such as "Repeat 5 times", isn't counted, so a row that changes the count has to be written out each time.
- If another tab deletes the row that a new one is being built above, the new one takes its place.
- Numbers are typed without thousands commas.
- Typed rows are added at the end, for every size. If one line can't be read, none is added. If another tab has added, moved or removed a size, the first press is stopped, so that the numbers can be checked.
- Whoever can see a pattern can read its history and comment on it. Changes to a draft aren't recorded there unless it has decisions on it. When a pattern is sent again, editors can read what was recorded while it was taken back.
- A save that changes the title, issue or description makes one entry in the history, with the whole old and new text of each that changed. A save that changes nothing makes none.
- While someone is disabled, their patterns are left off the editors' chart and out of its totals, unless they're ready. They still open by their address and can be decided on, and their length doesn't slow the chart.
- The box "Show disabled designers' patterns" brings those back. Editors always have it, it starts unticked, and Back remembers it.
- The chart's totals leave out drafts, and follow its search and filters. An issue is free text, so its filter lists "Spring" and "spring" apart.
- What's typed on one of a pattern's tabs stays while the other is shown. Escape closes a dialog as Cancel does, without asking.
- A pattern has up to 12 sizes and 300 rows, and a row has up to 40 instructions. No number is over 9,999.
