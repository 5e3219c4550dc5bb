# Notes

## Open questions about the spec
None.

## Rules that must always hold
1. Only a size that adds up is approved. Knitted out with every repeat, each of its rows uses exactly the stitches left by the row before it, or by the cast-on, and each stated count is true. Otherwise the failure that's shown is the first that a knitter would meet.
2. Only a pattern's designer can change it, send it, take it back or delete it. Not even an admin can.
3. A correction ends the approval or the return of each size whose instructions changed, and of no other. Undoing the correction doesn't bring it back.
4. Only an editor approves or returns a size, in their own name, and never on a pattern of their own.
5. An editor never decides on instructions that have changed since they were on the screen. No take-back and resend, double click, or slow or lost reply gets a correction past their warning.
6. The button on "All sizes" never approves a size that doesn't add up, or one with the instructions that its latest decision returned, even if they were changed in between. Each approval that it gives is like any other.
7. A designer sees only their own patterns. Editors also see those that are sent, and learn nothing more of one that's taken back until it's sent again. Nobody sees another's draft.
8. Nobody rewrites a pattern's history, or adds to it in someone else's name, and a designer's entry never looks like an editor's.
9. While a pattern is sent or has a decision on it, its history shows every change to its details.
10. Hiding a pattern from the chart changes nothing in it.
11. Repeats of rows never overlap or nest, and moving a row never takes it into or out of one. No size works over 2,000 rows, repeats included.
12. Patterns that an earlier release saved keep their counts and approvals.

## Other rules

### Sizes and rows
- A size's instructions go as they're written, so "k16" and "k to end" differ, but "[k1] to end" is "k to end", and "to last 0 sts" is "to end". The pattern's details and the rows' numbers aren't part of them.
- A size that's removed and added again is a new size, with no decision on it. In each row and repeat, a new size copies the size before it, or the old first size if it's put at the front.
- A size can skip a row, and its count then carries over. A row of zeros isn't skipped, and fails. So does an open part whose stitches all have the number 0.
- A row is checked in this order: each open part in turn (too few remain, it uses no stitch, it doesn't go in evenly), what it uses, what it leaves, and its stated count. An open part may be worked 0 times.
- A repeat's stated count is checked even with 0 more times. A stated count is ignored in a size that skips the row, or all of the repeat's rows.
- A row that's added between two of a repeat's rows joins it, and one that's added just above or below doesn't. Deleting a row shortens its repeat, or removes it if that was its only row. A row that's moved steps over a repeat whole.

### Building and typing
- The table stops counting at a size's first failure. A row's form counts on past one, and shows "?" if that depends on an open part that can't be worked.
- A row that fails on a later time through shows its first count in the table, and the failure under that. Its form says which time in place of the tick, unless another row or a repeat fails first.
- Each repeat of rows has a bar of its own. A size's screen lists only the rows and repeats in its instructions, so there the bar begins at the first row that it works.
- Typed rows are added at the end, for every size, and if one line is refused, none is. A typed repeat goes by the pattern's own row numbers, and not by pasted labels.
- Typed rows are stopped once if another tab has added, moved or removed a size. A typed repeat is stopped if another tab has added, moved or deleted a row that the screen hasn't shown yet.
- If another tab deletes the row that a new one is being built above, the new one takes its place.
- What's typed on one of a pattern's tabs stays while the other is shown.

### Deciding
- Any editor can replace an earlier decision on a size, including someone else's. A size that's changed and changed back can still be decided on from the screen that showed it before.
- **The warning.** If a size changes while an editor's screen is open, their next press that would decide on it is stopped once. That includes a change made while the pattern was taken back, their session had ended or their last press was unanswered. A double click counts as one press, as do two taps or two Enters within half a second. Reopening a screen stops nothing. Back counts as reopening it, and so does the reload of an untouched screen whose session has ended.
- **The two screens differ.** On "All sizes", the button is stopped even if the change is what brought it, or added the size, and isn't stopped by a change that has been undone. On a size's own screen, a change that's made and undone in view does stop a press. But the Approve button that first appears there, when an approved size is corrected in view, isn't stopped unless the editor had already pressed Return.
- **The button** counts the sizes that are "To review" or "Corrected", apart from any that's back as it was returned, and is gone if there are none. A press needs no confirmation, and approves them all or none, in the order of the sizes. The editor stays there, and is told which. It's refused if the screen hasn't yet shown that one of them was changed, moved, removed or decided on.
- A size that's back as it was returned is "Corrected" if it adds up, and is decided on its own screen. "All sizes" shows the return's note and says why it's left out, to the designer too, and even if its count fails.
- "What has changed since" shows a new name or cast-on, and then each row that was changed, added or removed, by today's numbers. A removed row goes by the one that it came after, and among identical rows any may be named. Then come the repeats, where gaining or losing a row is a change. Renumbering isn't one.

### History and the chart
- A pattern that's taken back is a draft again and keeps its decisions, even if it was ready.
- Whoever can see a pattern can read its history and comment on it, which includes what was recorded while it was taken back. Changes to a draft aren't recorded unless it has decisions on it.
- A disabled designer's patterns still open by their address, and can be decided on. Editors always have the box that shows them on the chart. It starts unticked, and Back remembers it.
- The chart's totals leave out drafts and hidden patterns, and follow its search and filters.
