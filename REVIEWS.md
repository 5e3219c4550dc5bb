# Reviews

## 2027-01-09, at c9a98af
Two bugs. In both, an editor approves a correction without the warning that they're owed.

### Bugs
Each starts with a sent pattern in S, M and L, which cast on 16, 20 and 24, with the rows "Knit" and "Purl". Both were seen in Chromium against the built server, and in a scene.

**1. A double-click on "Approve 3 sizes" goes straight past the warning.**
- Input: an editor opens "All sizes". The designer changes row 1 to "Purl", and the screen updates. The editor double-clicks "Approve 3 sizes" (tried with 80 to 250 ms between the clicks, and with `tab.double_click`).
- Right answer: nothing is approved, and the editor is left with the warning "That wasn't saved, because this has changed since you opened it". NOTES.md says that the button is stopped once, with a warning. A single click gives that, and so does the same double-click on "Approve S", on a size's own screen.
- What it did: it approved all three changed sizes in the editor's name, which makes the pattern Ready, and left no warning on the screen. The same happens if the designer takes the pattern back, corrects it and sends it again, which rule 9 rules out.

**2. After a lost reply, a correction gets no warning on a size's own screen.** This needs a dropped connection, so it's rarer.
- Input: an editor opens size S, types a note and presses "Return S". The return is saved, but its reply is lost (`tab.set_network(:lost_reply(1))`). Before the page's retry gets through, the designer changes row 1 to "Purl". The editor later presses "Approve S", without reopening the screen.
- Right answer: that press is stopped once, with the warning, since S changed while its screen was open (NOTES.md, "If a size's instructions change while an editor has its screen open"). It is stopped if the reply arrives, even 4 seconds late.
- What it did: it approved the changed S on the first press, with no warning.

### For the owner to decide
Each was tried, and NOTES.md allows it or doesn't clearly rule it out.
- **The button can approve the very instructions that a colleague returned.** An editor returns M as "Too tight". The designer changes M's cast-on to 21, and back to 20. M is now "Corrected", "All sizes" no longer shows the return's note, and another editor's "Approve 3 sizes" approves it. Only M's own screen says that it was changed back.
- **Anyone can join under an editor's name.** A stranger joined as "eve" and commented "Checked, fine to approve." on their own pattern. In its history, that looks just like the comment of the editor eve. Does rule 8 ("in someone else's name") mean to cover this?
- **An approved size that's corrected while its own screen is open is approved again with no warning.** NOTES.md says so, but the button on "All sizes" is stopped in the same case.
- **A designer can take back and delete a Ready pattern.** Its approvals and history go too, and the editors have no record of it.
- **A thousands comma in a typed list can be misread.** With three sizes, `k998 (1,002)` is saved as `k998 (1, 2)`, though the row's form reads "1,000" as 1000. The count would usually then fail.

### Tried, with nothing wrong
- The count: 100 generated patterns with open parts, skipped rows, repeats and stated counts. Each size's tile in Chromium, and the sizes that a press approved, agreed with a separate model.
- The button: a held Enter key, links and tabs within the screen, twelve sizes' entries in order across a restart, and 40 rounds of two editors, a stranger, a visitor and a correction at once.
- A size's screen: a rename or a correction in view, a typed note across a correction, and moving on to the next size.
- The row's form on a later failure, the repeats' bars (also on a phone), saving a row unchanged, and double-clicks on the designer's and the admin's buttons.
- Odd notation and numbers, punctuation in the chart's issue filter, huge size ids, clashing saves from two tabs, and inviting an address that's taken or already invited.
- A pattern of 12 sizes and 300 repeated rows of 40 open parts. With every row corrected, a size's screen listed the changes in under 3 s, and the button approved all twelve.

## 2027-01-09, at feb4350
No new bug. This review looked where the one above didn't, and the code is the same, so both its bugs are still open.

### More on bug 2 above
**A slow reply is enough, and no connection has to drop.** Seen in Chromium against the built server, and in a scene.
- Input: as in bug 2, but the reply to "Return S" is only held up for 3 seconds, and later requests are answered at once (`tab.set_network(:late_reply(3s))`). The designer changes row 1 in the first second.
- Right answer: the editor's next "Approve S" is stopped once, with the warning.
- What it did: it approved the changed S on the first press. It was stopped if the reply was 1 second late, or if the page's retries were as slow as the first try.

### For the owner to decide
Each was tried, and NOTES.md allows it or doesn't clearly rule it out. The first two start as the bugs above do.
- **A designer can shed a return without correcting anything.** An editor returns L as "Too tight". In "Sizes and cast-on", the designer removes L, adds a size L that casts on 24, and saves. L has the same instructions, but is now "To review". Its own screen shows no return, and "Approve 1 size" approves it. Only the history has the return, and it then says "changed size L, and removed size L". Does rule 4 mean to cover this?
- **After Back, instructions can change in view with no warning.** An editor reads S, and goes to the chart. The designer changes row 1, and the editor presses Back. With replies taking 3 seconds, the screen shows the old row 1, and then swaps in the new one. "Approve S" isn't stopped, and nor is "Approve 3 sizes" on "All sizes". Should Back count as reopening the screen?
- **Typed ribbing is read as something else.** `k1, p1 to end` is a common way to write a rib. It's saved as `k1, p to end`, which is one knit stitch and then all purl, and adds up on any count, even 15. `k2, p2 to end` is refused as ambiguous. Should this be refused too?
- **Anyone who joins can fill the server.** With `STET_MEMORY=512M`, a stranger's script saved 184 large drafts in 9 seconds. Another designer's new row and comment were then refused, with "This site has no room to save that". Disabling the stranger didn't help, and no admin can see or delete those drafts. A restart let the row and the comment through. Should there be a limit for each designer?
- **Pressing a part's "to end" button twice loses its numbers.** In a row's form, `[k2, p2, sl1] 3 (4, 5) times` comes back as `[k2, p2, sl1] twice`. The form shows that, and Cancel undoes it.

### Tried, with nothing wrong
- Saved data: a pattern from the build before shaping (b24d321) kept its approvals, return and history, and a later correction canceled just its own size. The server refused to start on a journal that was cut short, on a folder in use, and as the old build on newer data.
- Accounts: two admins demoting each other at once (60 rounds), joining with an invited address, disabling and withdrawing an invitation, an ADMIN_EMAIL that's already someone's, and a press after the browser's account has changed.
- The warning: after a hidden tab, an hour's wait, a restart, a second correction, and the correction of a size that failed.
- The designer's forms: lost replies to a row, a repeat, a move, a deletion, a new size and a comment. Also typing that's left behind while the sizes are reordered, a row that changes under its open form, dragging sizes and parts, a pattern of one size, and German and Arabic settings.
- A history of 3,000 comments, paged and deleted, and odd pages, sorts and filters in the chart's address.
- Twelve sizes in a table, and in a row's form on a phone. On the largest pattern, all 601 lines were shown, and saving a row took about 7 seconds in Chromium.

Not tried: `out/backup`, since `stet deploy docker` needs a tool that wasn't installed.
