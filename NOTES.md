# Notes

## Open questions about the spec
None.

## Rules that must always hold
1. A size adds up just when, knitted out with every repeat, each row uses exactly the stitches left by the row before it and each stated count is true. The first row uses the stitches that were cast on. Only a size that adds up is approved.
2. In each size, the failure that's shown is the first that a knitter would meet.
3. Only a pattern's designer can change it, send it, take it back or delete it. Not even an admin can.
4. A correction cancels approval for the sizes whose instructions changed, and for no others. A returned size likewise stays returned until its own instructions change.
5. Only an editor approves or returns a size, in their own name, and never on a pattern of their own.
6. An editor never approves or returns instructions that have changed since they were on the screen.
7. A designer sees only their own patterns, and never another designer's. Editors also see those that have been sent to them, and nobody sees another's draft. Once a pattern is taken back, editors learn nothing more of it until it's sent again.
8. Nobody rewrites a pattern's history, or adds to it in someone else's name.
9. Taking a pattern back and resending it never gets a correction past an editor's warning.
10. While a pattern is sent or has a decision on it, its history shows every change to its details.
11. Hiding a pattern from the chart changes nothing in it, and shows nobody a draft.
12. Repeats of rows never overlap or nest, and moving a row never takes it into or out of one.
13. No size works over 2,000 rows, repeats included.
14. Patterns that an earlier release saved keep their counts and approvals.
15. The button that approves the waiting sizes never approves a size that doesn't add up, and never replaces a return. Each approval that it gives is like any other.
16. Neither a double click nor a slow or lost reply gets a correction past an editor's warning.
17. The button never approves a size with the instructions that its latest decision returned.
18. In a history, a designer's entry never looks like an editor's.

## Other rules
- Anyone who joins is a designer. An admin makes people editors. Editors and admins can design too, and an admin is also an editor.
- `m1` and `yo` use no stitch and make one. `kfb` uses one and makes two.
- A pattern is one piece, so a back and a sleeve are two patterns.
- A size's instructions are its name, its cast-on, the stitches, notes and stated counts of the rows that it works, and which of those it repeats and how often, with each repeat's note and stated count. Open parts count as written, so "k16" and "k to end" differ. The title, the issue, the description and the rows' numbers aren't part of them. So renaming a size cancels its approval, and renumbering its rows doesn't.
- A stitch or a bracketed repeat whose number is 0 isn't in that size's instructions. An open part always is, and if all its stitches have the number 0, it uses no stitch and fails.
- A repeat of rows isn't in the instructions, or on the screen, of a size that skips all its rows, or that works it 0 more times with no stated count. Nor then is its note.
- An open part is worked until just its number of stitches remain, which may be 0 times. "To last 0 sts" is "to end", and "[k1] to end" is "k to end".
- A row is checked in this order: each open part in turn (too few remain, it uses no stitch, it doesn't go in evenly), that the row uses what's left, that a row with an open part leaves at most 9,999, and its stated count. A row with no open part may leave more.
- "Knit" and "Purl" are read as a whole row, or before "to end" or "to last". "k2 to end" and "rep from * 3 times" are ambiguous, and are refused.
- After another instruction, a plain stitch (k, p or sl) with a number can't be typed straight before "to end" or "to last", even if that number is 1. The refusal shows a rib in brackets.
- A row's stated count is checked the first time that it's worked, and a repeat's after the last, even with 0 more times. It has a number for every size, which is ignored in a size that skips the row, or all of the repeat's rows.
- A typed repeat of rows needs the word "more", goes by the pattern's own row numbers and not by pasted labels, and ends at the row just above it. It's stopped if another tab has added, moved or deleted a row that the screen hasn't shown yet.
- A row that's added between two of a repeat's rows joins it, and one that's added just above or below the repeat doesn't. Deleting a row shortens its repeat, and deleting the only row removes it. A repeat's rows move only within it, so its first can't move up nor its last down. Other rows step over it whole.
- A row that fails on a later time through shows its first count in the table, and the failure under that. The row builder says which time it fails, in place of that size's tick, and follows what's typed. It keeps the tick if another row or a repeat fails first.
- Each repeat of rows has a bar of its own. On a size's screen, that begins at the first of its rows that the size works.
- The row builder counts on from the row above, even past a mistake. It shows "?" if that depends on an open part that can't be worked.
- A size can skip a row, and its count then carries over. That has to be said outright: a row of zeros isn't skipped, and fails.
- A size with no rows can't be approved.
- The count isn't followed past a size's first mistake, since one wrong number would make later rows look wrong too.
- A pattern that doesn't add up can still be saved and sent.
- Undoing a correction doesn't bring an approval back.
- If a size's instructions change while an editor has its screen open, their next Approve or Return is stopped once, with a warning. That includes a change made while the pattern was taken back, their session had ended, or their last press was unanswered. Reopening the screen stops nothing, and an untouched one is reloaded when its session ends, which counts as reopening it. If an approved size is corrected while it's in view, the Approve button that then first appears isn't stopped, unless they've already pressed Return there.
- On "All sizes", an editor has one button that approves each size that's "To review" or "Corrected" and isn't back as it was returned, with no note and no confirmation. Each gets its own approval and history entry, in the order of the sizes. The editor stays there, and is told which were approved.
- That button is stopped once, with the same warning, if a size that it would approve has been changed or added since the screen was opened, even if that's what brought the button. A change to any other size stops nothing.
- A returned size that's changed and changed back is "Corrected" if it adds up, is still linked for review, and can be decided on its own screen. The button doesn't count it, and is gone if it counts no other. "All sizes" shows the return's note and says why, to the designer too, and even if the size's count fails. An approved size that's changed and changed back is counted.
- On any button that approves or returns, a double click counts as one press, and so do two taps or two Enters within half a second. If that press is stopped, the warning stays to be read.
- A press approves all the sizes that its button counted, or none. It's refused if the screen hasn't yet shown that one of them was changed, moved, removed or decided on. A size that the button didn't count is left waiting.
- A size that's changed and then changed back can still be decided on from the screen that showed it before.
- Returning a size takes a note. Once its instructions change, it's back with the editors.
- "What has changed since" gives each changed or added row the number that it has today. A removed row goes by the row that it came after, or the cast-on. A row that was only renumbered isn't a change, and where identical rows leave it unclear which was added or removed, any of them may be named. It also shows a new name, cast-on or note. After the rows it lists each repeat that was added, removed or changed, which includes gaining or losing a row, but not being renumbered.
- Any editor can replace an earlier decision on a size, including someone else's.
- A pattern is ready when it has been sent and all its sizes are approved.
- A pattern that's taken back is a draft again, and keeps its decisions. Only a draft can be deleted, and its history goes with it. A designer may take back and delete even a ready pattern.
- In each row and repeat, a new size copies the size before it, or the old first size if it's put at the front.
- A row's note is only text. A repeat that's written there, such as "Repeat 5 times", isn't counted.
- If another tab deletes the row that a new one is being built above, the new one takes its place.
- Numbers are typed without thousands commas.
- Typed rows are added at the end, for every size. If one line is refused, none is added. If another tab has added, moved or removed a size, the first press is stopped, so that the numbers can be checked.
- Whoever can see a pattern can read its history and comment on it. Changes to a draft aren't recorded there unless it has decisions on it. When a pattern is sent again, editors can read what was recorded while it was taken back.
- Two people may share a name. Each entry by a pattern's designer begins with the mark "Designer", which goes by their account, even if they're also an editor.
- A save that changes the title, issue or description makes one entry in the history, with the whole old and new text of each that changed. A save that changes nothing makes none.
- While someone is disabled, their patterns are left off the editors' chart and out of its totals, unless they're ready. They still open by their address and can be decided on, and their length doesn't slow the chart.
- The box "Show disabled designers' patterns" brings those back. Editors always have it, it starts unticked, and Back remembers it.
- The chart's totals leave out drafts, and follow its search and filters. An issue is free text, so its filter lists "Spring" and "spring" apart.
- What's typed on one of a pattern's tabs stays while the other is shown. Escape closes a dialog as Cancel does, without asking.
- A pattern has up to 12 sizes and 300 rows, and a row has up to 40 instructions. No number is over 9,999.
