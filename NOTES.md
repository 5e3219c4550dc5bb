# Notes

## Open questions about the spec
- **Does an increase use a stitch?** The spec says only that it adds one, and knitters have both kinds. So `m1` and `yo` use none and make one, and `kfb` uses one and makes two.
- **Is renaming a size a change to its instructions?** Here it is, and cancels that size's approval. Otherwise swapping two names would show a size as approved with another's numbers.
- **Can a pattern have several pieces?** The spec has one starting count, so a back and a sleeve are two patterns.
- **Is the description part of the instructions?** Here it isn't, though it's where the needles and gauge go. A designer can change 4 mm needles to 6 mm, and the pattern stays ready with nothing in its history. Otherwise every size would lose its approval for a typo there.
- **Are the rows' numbers part of them?** Here they aren't. A row that's added for L alone renumbers S's rows, and S stays approved, even if a note such as "Repeat rows 1-2" now names the wrong ones. An editor's note can go stale likewise. Otherwise that row would cancel every size's approval.
- **Should a repeat of whole rows be counted?** Here it can only be a note, so a decrease row with "Repeat 5 times" adds up as if it were worked once. The alternative is a new kind of row.
- **Should an editor be stopped after a pattern is taken back, corrected and sent again?** Here a screen that they left open starts afresh with the new rows, and Approve works at the first press. After any other correction to a size that awaits them, it's stopped once.
- **Who may take a pattern off the chart?** Only its designer. So one whose designer has left stays, as does junk from anyone who joins, even once they're disabled. Nothing limits how many they send. The alternatives are to let editors archive a pattern, or to join by invitation only (share/joining.stet).
- **May a designer withdraw a ready pattern?** Here they may take it back and delete it, with its approvals and history, and no editor is told.
- **May designers read each other's work?** Here they may not, since it's unpublished.

## Rules that must always hold
1. A size is approved only if each of its rows uses exactly the stitches left by the row before it. The first row uses the stitches that were cast on.
2. The app points to the first row that fails, in each size.
3. Only a pattern's designer can change it, send it, take it back or delete it. Not even an admin can.
4. A correction cancels approval for the sizes whose instructions changed, and for no others. A returned size likewise stays returned until its own instructions change.
5. Only an editor approves or returns a size, in their own name, and never on a pattern of their own.
6. An editor never approves or returns instructions that have changed since they were on the screen.
7. A designer sees only their own patterns. Editors also see those that have been sent to them, and nobody sees another's draft. Once a pattern is taken back, editors learn nothing more of it until it's sent again.
8. Nobody rewrites a pattern's history, or adds to it in someone else's name.

## Other rules
- Anyone who joins is a designer. An admin makes people editors. Editors and admins can design too, and an admin is also an editor.
- A size's instructions are its name, its cast-on, and the stitches and notes of the rows that it works. The title, the issue, the description and the rows' numbers aren't part of them.
- A stitch or a repeat that's worked 0 times isn't in that size's instructions.
- A size can skip a row, and its count then carries over. That has to be said outright: a row of zeros isn't skipped, and fails.
- A size with no rows can't be approved.
- The count isn't followed past a size's first mistake, since one wrong number would make later rows look wrong too.
- A pattern that doesn't add up can still be saved and sent.
- Undoing a correction doesn't bring an approval back.
- A size that's changed and then changed back can still be decided on from the screen that showed it before.
- Returning a size takes a note. Once its instructions change, it's back with the editors.
- Any editor can replace an earlier decision on a size, including someone else's.
- A pattern is ready when it has been sent and all its sizes are approved.
- A pattern that's taken back is a draft again, and keeps its decisions. Only a draft can be deleted, and its history goes with it.
- In each row, a new size copies the size before it, or the old first size if it's put at the front.
- A row's note is only text. "Repeat for 4 cm" isn't counted, so a row that changes the count has to be written out each time.
- If another tab deletes the row that a new one is being built above, the new one takes its place.
- Typed rows are added at the end, for every size. If one line can't be read, none is added. If another tab has added, moved or removed a size, the first press is stopped, so that the numbers can be checked.
- Whoever can see a pattern can read its history and comment on it. Changes to a draft aren't recorded there unless it has decisions on it. When a pattern is sent again, editors can read what was recorded while it was taken back.
- The chart's totals leave out drafts, and follow its search and filters. An issue is free text, so its filter lists "Spring" and "spring" apart.
- What's typed on one of a pattern's tabs stays while the other is shown. Escape closes a dialog as Cancel does, without asking.
- A pattern has up to 12 sizes and 300 rows, and a row has up to 40 instructions. No number is over 9,999.
