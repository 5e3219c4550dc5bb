# Reviews

## 2027-01-09, at c9a98af
Two bugs. In both, an editor approves a correction without the warning that they're owed.

### Bugs
Each starts with a sent pattern in S, M and L, which cast on 16, 20 and 24, with the rows "Knit" and "Purl". Both were seen in Chromium against the built server, and in a scene.

**1. A double-click on "Approve 3 sizes" goes straight past the warning.**
- Input: an editor opens "All sizes". The designer changes row 1 to "Purl", and the screen updates. The editor double-clicks "Approve 3 sizes" (tried with 80 to 250 ms between the clicks, and with `tab.double_click`).
- Right answer: nothing is approved, and the editor is left with the warning "That wasn't saved, because this has changed since you opened it". NOTES.md says that the button is stopped once, with a warning. A single click gives that, and so does the same double-click on "Approve S", on a size's own screen.
- What it did: it approved all three changed sizes in the editor's name, which makes the pattern Ready, and left no warning on the screen. The same happens if the designer takes the pattern back, corrects it and sends it again, which rule 9 rules out.

**2. After a lost reply, a correction gets no warning on a size's own screen.** This needs a dropped connection, so it's rarer.
- Input: an editor opens size S, types a note and presses "Return S". The return is saved, but its reply is lost (`tab.set_network(:lost_reply(1))`). Before the page's retry gets through, the designer changes row 1 to "Purl". The editor later presses "Approve S", without reopening the screen.
- Right answer: that press is stopped once, with the warning, since S changed while its screen was open (NOTES.md, "If a size's instructions change while an editor has its screen open"). It is stopped if the reply arrives, even 4 seconds late.
- What it did: it approved the changed S on the first press, with no warning.

### For the owner to decide
Each was tried, and NOTES.md allows it or doesn't clearly rule it out.
- **The button can approve the very instructions that a colleague returned.** An editor returns M as "Too tight". The designer changes M's cast-on to 21, and back to 20. M is now "Corrected", "All sizes" no longer shows the return's note, and another editor's "Approve 3 sizes" approves it. Only M's own screen says that it was changed back.
- **Anyone can join under an editor's name.** A stranger joined as "eve" and commented "Checked, fine to approve." on their own pattern. In its history, that looks just like the comment of the editor eve. Does rule 8 ("in someone else's name") mean to cover this?
- **An approved size that's corrected while its own screen is open is approved again with no warning.** NOTES.md says so, but the button on "All sizes" is stopped in the same case.
- **A designer can take back and delete a Ready pattern.** Its approvals and history go too, and the editors have no record of it.
- **A thousands comma in a typed list can be misread.** With three sizes, `k998 (1,002)` is saved as `k998 (1, 2)`, though the row's form reads "1,000" as 1000. The count would usually then fail.

### Tried, with nothing wrong
- The count: 100 generated patterns with open parts, skipped rows, repeats and stated counts. Each size's tile in Chromium, and the sizes that a press approved, agreed with a separate model.
- The button: a held Enter key, links and tabs within the screen, twelve sizes' entries in order across a restart, and 40 rounds of two editors, a stranger, a visitor and a correction at once.
- A size's screen: a rename or a correction in view, a typed note across a correction, and moving on to the next size.
- The row's form on a later failure, the repeats' bars (also on a phone), saving a row unchanged, and double-clicks on the designer's and the admin's buttons.
- Odd notation and numbers, punctuation in the chart's issue filter, huge size ids, clashing saves from two tabs, and inviting an address that's taken or already invited.
- A pattern of 12 sizes and 300 repeated rows of 40 open parts. With every row corrected, a size's screen listed the changes in under 3 s, and the button approved all twelve.
