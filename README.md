# Stitch Check

A knitting magazine's pattern checker. A designer enters the cast-on for each size and builds the rows, in a form or by pasting notation such as `[k6, k2tog] 10 (11, 12) times`. A row can have open parts, such as `k to last 3 sts`, and a run of rows can be repeated, as in `Repeat rows 1-6 14 (16, 18) more times`. Either can state its count, as in `Purl. 78 (86, 94) sts`. Without brackets, only the stitch just before "to" is repeated, so `yo, k2tog to end` repeats only the k2tog. A rib is written `[k1, p1] to end`, and `k1, p1 to end` is refused. "How to write a row", on a pattern's screen, explains them all. Numbers are typed without thousands commas, as in `k1000`, since a comma separates the sizes' numbers. The app follows the stitch count in every size, through every repeat, and points to the first failure that a knitter would meet. Editors approve or return each size, or approve all that are waiting with one button on "All sizes", and a chart shows which are ready. A correction cancels approval for just the sizes that it changes, and the editor is shown which rows and repeats changed.

## Starting it
It's written in Stet. The tests and `stet run --watch` need Node 22.15 or later, and the scripts in test/ also need Python 3.

    ADMIN_EMAIL=you@example.com ADMIN_PASSWORD=a-long-password stet run --watch

Open http://127.0.0.1:8081. Anyone can join as a designer, with a code that's mailed to them, which `stet run` prints. "Try a sample" gives them a hat with one wrong number in it. The admin is an editor, and makes others editors under People. Editors can invite and disable designers, and admins can demote or disable each other. Disabling someone takes their patterns off the chart, apart from the ready ones, and a box there shows them again.

    stet prove --thorough              # proves the claims
    stet test --thorough --scripts     # runs all the tests, and the built server

## What's proved
The proofs take Stet's store and sign-in on trust. They don't cover a call that runs out of memory or time, and only rule out a panic where that's said below. Two more gaps run through them.
- They know people by their accounts. Showing the right name is only tested, and two accounts can have the same name.
- They hold a decision to the instructions that the editor's page sent. That the editor is warned when those have changed on the screen is only tested.

**For every change that the server can make** (src/state.stet, src/rules.stet). These are also checked as each change is saved. When a new release starts, it checks only the first on what's already saved.
- An approved size has at least one row, and its instructions are the ones recorded with the approval. Knitted out with every repeat, each row uses exactly the stitches left by the one before, each open part stops where it says, and each stated count is true.
- An approval or a return ends when its own size's instructions change. Otherwise it lasts, unless an editor replaces it or the pattern is deleted.
- Only a pattern's designer can change its details, sizes or rows, send it, take it back or delete it. Only a draft is deleted.
- Only an editor can approve or return a size, and only on someone else's pattern that has been sent. The decision is saved under their own account, and is of the instructions that the size has then.
- Only someone who can see a pattern adds to its history, and the entry has their account and the time. An entry is never edited, and is deleted just when its pattern is.
- While a pattern is sent or has a decision on it, each change to its title, issue or description adds an entry with the whole old and new text of just the details that changed.

**Of a size's instructions** (share/design.stet, share/other_sizes.stet). share/printed.stet says what they should be.
- They're its name, its cast-on, and the rows that it works, in order and with their notes, its own stated counts and their open parts as written. No stitch is lost, added or moved, and no stitch or bracketed repeat is there whose number is 0.
- They have each repeat of rows, with the size's own rows and numbers, unless it skips all those rows, or works it 0 more times with no stated count.
- Its rows and repeats stay the same when another size's numbers change, or other sizes are added, moved or removed.
- They also stay the same when something that it doesn't work is added or removed: a row that it skips, a counted part whose number is 0, or a repeat that's left out for it. For a row, the proof assumes that each repeat keeps its other rows, which is only tested.

**Of the count** (share/working.stet, share/instructions.stet, share/tally.stet).
- What a row uses and leaves is the sum of its stitches, worked one at a time.
- A size that has rows adds up just when, knitted out with every repeat, each open part uses a stitch and stops with just its number remaining, each row uses exactly what's left, no row with an open part leaves over 9,999, and each stated count is true: a row's the first time, and a repeat's after the last.
- The failure that's worked out for a size is the first that its knitter meets. It names the right repeat, or the right row and time by the pattern's own numbers, even if the size skips rows. It has the right counts, and names what the size worked last. A size has a failure just when something goes wrong in it.
- The count table's cells are right for each row's first time, and for the end of each repeat that's in the size's instructions. So is the count that a new row is checked against.

**Of the check, at each save, that approved sizes add up** (src/rules.stet, src/pattern.stet).
- It always comes to an answer. On any pattern, however large its counts, it ends, and doesn't overflow or panic.
- If it passed before a correction or a decision, it passes afterward.

**Of a decision on a size's own screen** (src/fair_decisions.stet).
- It's accepted just when three things hold. An editor makes it on someone else's sent pattern. The size's instructions, and the time of its last decision, are still those that their page sent. And it approves a size that adds up, or returns one with a note.
- It saves that verdict on those instructions, and changes no other size or pattern. Saving the note is only tested.

**Of a press of "Approve 3 sizes" that's accepted** (src/fair_decisions.stet).
- It approves no size that doesn't add up, and replaces no approval or return that stands.
- It approves no size whose latest decision is a return of the instructions that it has now, even if they were changed in between.
- It approves each size that the page sent, under that editor's account and with no note. Each one's instructions, and the time of its last decision, were still those that the page sent. No other size or pattern changes.

For both kinds of decision, the compiler checks that no other mutation calls `Pattern.decide`, and that only src/pattern.stet builds a review.

**Of what's sent to a user** (src/access.stet, src/privacy.stet, src/sheets.stet, src/chart.stet).
- A pattern opens just for its designer and, while it's sent, for editors. Its history opens for nobody else, and has only its own entries. The compiler checks that nothing else can look inside either, apart from the store's rules.
- The chart has every pattern that opens for its reader, and no other. The exception is a disabled designer's pattern that isn't ready, which is left out unless the reader asks for those. Keeping the server's list of who is disabled right isn't proved (see below).
- Anyone who asks for a pattern or a history that isn't open to them gets the same answer as if it didn't exist.
- In the replies for a pattern and the chart, a size is approved or returned just while that decision stands, and a pattern is ready just when it's sent and every size is approved.
- A pattern's reply has each size's latest verdict and note, and says whether a correction has ended it.
- A history's reply marks an entry as the designer's just when that pattern's designer made it. Drawing the mark where no name can hide it is only tested.

## What's only checked as it runs
- No repeats overlap, and no size works over 2,000 rows. Those are conditions of the type `Design`.
- Only an editor can set someone else's name.
- The server keeps a list of who is disabled, and each change to it agrees with that person's account. The compiler checks that only one mutation disables or enables anyone. It's only tested that this mutation updates the list, and that each start brings it up to date.

## What's only tested
- Everything that the page draws or sends. That includes putting the proved counts and row numbers in the right places, the wording of a failure, what a row's form says of a later time, the repeats' bars, the drawings, and that a decision is sent with the instructions that were on the screen.
- That the button counts just the sizes that are "To review" or "Corrected" and aren't back as they were returned, that "All sizes" says why those are left out, that a fair press is accepted, and that each size gets one entry in the history, in order.
- That an editor is stopped once if a size changes while its screen, or "All sizes", is open. src/warnings.tests also tries that when the pattern is taken back, the size is removed, or the editor is demoted, signed out or offline in between, with a double click, tap or Enter, and when a request or its reply is late or lost.
- Which stitches are increases or decreases, and how many each increase uses. It's proved that an increase adds one, and that a decrease turns two into one.
- How many times each open part is first worked, how many rows a size works in all, the counts that are drawn, and the count shown for a repeat that isn't in a size's instructions. share/knitter.tests compares those, and each failure's place, with knitting generated patterns a stitch at a time.
- Which of its reasons is given for an open part that fails.
- What adding, moving or deleting a row does to a repeat.
- Which rows and repeats are shown as changed, added or removed, and their numbers. share/row_changes.tests undoes the rows' changes by those numbers, and compares them with a search for the fewest.
- Reading and writing notation, and what a new size copies.
- That a correction saves the rows that it was asked to, and the statuses other than approved and returned. src/model.tests compares those with a plain model, on the real server.
- That the history records each other event, that it has one entry for a save of the details and none if nothing changed, and that its pages leave none out.
- What the chart costs. It never holds more than a few patterns' rows at once, and only counts the sizes on which no decision stands, in the patterns that it lists.
- That a hidden pattern doesn't show in a mutation's reply or the chart's order. src/access.tests plays scenes with and without a draft, a change to someone else's pattern, and a change to one that was taken back. It doesn't compare how long replies take.
- What happens when people act at once, a reply is lost or the server crashes.
- Accounts, roles and mail.

test/largest.py takes the largest allowed pattern through the built server, and one in which every part is open and each size works 2,000 rows, whose twelve sizes it also approves with one press. It takes another whose returned sizes are changed and changed back. slow/back_catalog.sh, which has to be run by hand, takes a chart with 126 of the largest, before and after their designer is disabled. That patterns from before open parts keep their counts and approvals was checked by hand, on data that the earlier build wrote.

## Where things are
- share/ has the knitting, which the page and the server both use. Start at instructions.stet and design.stet. working.stet counts one row, and arranging.stet has the changes to rows and repeats. share/proofs/ has lemmas, which a reader can skip.
- src/ is the server. pattern.stet has corrections and decisions, and access.stet says who may do what.
- site/ is the page, which starts in site/src/app.stet.
- support/chromium.sh starts the browser for test/play.sh.
- NOTES.md has the rules, and any open question about SPEC.md.

The page uses Stet's look, data_table, sortable, dialog, menus, tabs, toasts, tooltips and icons. It leaves out a few parts that might have fit.
- Changes are drawn from the diff library's words and not by diff_view, which speaks of paragraphs or lines and can't say which row a removed one came after.
- A pattern's rows move by a menu, since sortable doesn't suit a table.
- The row builder is a form and not data_table's grid, since a row has nested repeats and is saved as a whole.
- A stitch is picked with a plain select, since nine choices don't need a combobox. So are a repeat's first and last rows, which are in the order of their numbers.
- The drawings are small enough to see whole, so they aren't zoomable. No screen needs panes or shortcuts.

## Putting it online
Stet's pages are experimental, and `stet doc KNOWN.pages` lists their known bugs.

**Anyone who joins can fill the server.** There's no limit on what one designer saves, and once it's full, other people's saves are refused too. Disabling that designer frees nothing, and no admin can see or delete their drafts. To allow invitations only, set `anyone_may_join` to `false` in share/joining.stet, and make a new release. Editors then invite each designer under People, and those who have already joined keep their accounts.

For a hosting service, run `stet release --verify --target x86_64-linux-gnu` and then `stet deploy docker`, which adds a Dockerfile and out/backup. Ship everything in out/, and give it these settings. `stet doc DEPLOY BACKUPS` has the rest.
- HOST=0.0.0.0 serves other machines, and PORT is 8080 by default. HOSTS lists the names that people call it by, separated by commas, such as notes.example.com or a router's nas.lan or nas.fritz.box. The server refuses any other, apart from an address or a local name such as localhost.
- STET_BEHIND_PROXY=https says that a proxy in front of it handles TLS. With no proxy, as on a local network, set it to `none`. Passwords and cookies then travel unencrypted.
- DATA is the folder that it saves in, which has to be on a disk that lasts. After the first start, set DATA_THERE=1, so that it won't start empty if that disk is missing. Back it up with `out/backup --from FOLDER --to NEW_FOLDER`, and never with cp.
- ADMIN_EMAIL and ADMIN_PASSWORD add an admin. Use an address that's yours, since its mail can reset the password. If no admin can sign in, a new address adds another.
- SMTP is the mail relay's HOST:PORT, and SMTP_LOGIN is user:password@HOST if it needs a login. MAIL_FROM is the sender's address, and SITE_URL is where a mail's links lead.
