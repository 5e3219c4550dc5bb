# Stitch Check

A knitting magazine's pattern checker. A designer enters the cast-on for each size and builds the rows, in a form or by pasting notation such as `[k6, k2tog] 10 (11, 12) times`. Numbers are typed without thousands commas, as in `k1000`, since a comma separates the sizes' numbers. The app follows the stitch count in every size, and points to the first row that fails. Editors approve or return each size, and a chart shows which are ready. A correction cancels approval for just the sizes that it changes, and the editor is shown which rows changed.

## Starting it
It's written in Stet. The tests and `stet run --watch` need Node 22.15 or later, and the scripts in test/ also need Python 3.

    ADMIN_EMAIL=you@example.com ADMIN_PASSWORD=a-long-password stet run --watch

Open http://127.0.0.1:8081. Anyone can join as a designer, with a code that's mailed to them, which `stet run` prints. "Try a sample" gives them a hat with one wrong number in it. The admin is an editor, and makes others editors under People. Editors can invite and disable designers, and admins can demote or disable each other. Disabling someone takes their patterns off the chart, apart from the ready ones, and a box there shows them again.

    stet prove --thorough              # proves the claims
    stet test --thorough --scripts     # runs all the tests, and the built server

## What's proved
The proofs cover calls that end without a panic or running out of memory or time, and take Stet's store and sign-in on trust.

**For every change that the server can make** (src/state.stet, src/rules.stet). These are also checked as each change is saved. Of data that another release saved, only the first is checked, at the start.
- An approved size has at least one row, each row uses exactly the stitches left by the one before, and its instructions are the ones recorded with the approval.
- An approval or a return ends when its own size's instructions change. Otherwise it lasts, unless an editor replaces it or the pattern is deleted.
- Only a pattern's designer can change its details, sizes or rows, send it, take it back or delete it. Only a draft is deleted.
- Only an editor can approve or return a size, in their own name, on someone else's pattern that has been sent, and on the instructions that it has then.
- A history entry has the name of whoever added it and the time that they did, and they could see its pattern. It's never edited, and goes just when its pattern does.
- While a pattern is sent or has a decision on it, each change to its title, issue or description adds an entry with the whole old and new text of just the details that changed.

**Of a size's instructions** (share/design.stet, share/other_sizes.stet). share/printed.stet says what they should be.
- They're its name, its cast-on, and the rows that it works, in order and with their notes. No stitch is lost, added or moved, and nothing is there that it works 0 times.
- Its rows stay the same when another size's numbers change, when other sizes are added, moved or removed, and when a row that it skips or a part that it doesn't work is added or removed.

**Of the count** (share/instructions.stet, share/tally.stet).
- What a row uses and leaves is the sum of its stitches, worked one at a time.
- The failure that's worked out for a size is its first, by the pattern's own row numbers, even if it skips rows. It has the right two counts, and names the last row that the size worked. There's none if every row fits, and a size that has rows adds up just then.
- Each cell that's worked out for the count table is right, and so is the count that a new row is checked against.

**Of a decision** (src/fair_decisions.stet).
- It's accepted just when an editor makes it on someone else's sent pattern, the size still has the instructions and the time of last decision that their page sent, and it's an approval that adds up or a return with a note.
- It saves that verdict on those instructions, and changes no other size or pattern. The compiler checks that no other mutation calls `Pattern.decide`, and that only src/pattern.stet builds a review.

**Of what's sent to a user** (src/access.stet, src/privacy.stet, src/sheets.stet, src/chart.stet).
- A pattern opens just for its designer and, while it's sent, for editors. Its history opens for nobody else, and has only its own entries. The compiler checks that nothing else can look inside either, apart from the store's rules.
- The chart has just the patterns that open for its reader. Unless they ask for disabled designers' patterns too, it leaves out just those that aren't ready and whose designer is on the server's list of who is disabled. Keeping that list right isn't proved (see below).
- Anyone who asks for a pattern or a history that isn't open to them gets the same answer as if it didn't exist.
- In the replies for a pattern and the chart, a size is approved or returned just while that decision stands, and a pattern is ready just when it's sent and every size is approved.
- A pattern's reply has each size's latest verdict and note, and says whether a correction has ended it.

## What's only checked as it runs
- Only an editor can set someone else's name.
- The server keeps a list of who is disabled, and each change to it agrees with that person's account. The compiler checks that only one mutation disables or enables anyone. It's only tested that this mutation updates the list, and that each start brings it up to date.

## What's only tested
- Everything that the page draws or sends. That includes putting the proved counts and row numbers in the right places, the wording of a failure, the drawings, and that a decision is sent with the instructions that were on the screen.
- That an editor is stopped once if a size changes while its screen is open. src/warnings.tests also tries that when the pattern is taken back, the size is removed, or the editor is demoted, signed out or offline in between.
- Which stitches are increases or decreases, and how many each increase uses. It's proved that an increase adds one, and that a decrease turns two into one.
- Which rows are shown as changed, added or removed, and their numbers. share/row_changes.tests undoes the changes by those numbers, and compares them with a search for the fewest.
- Reading and writing notation, and what a new size copies.
- That a correction saves the rows that it was asked to, and the statuses other than approved and returned. src/model.tests compares those with a plain model, on the real server.
- That the history records each other event, that it has one entry for a save of the details and none if nothing changed, and that its pages leave none out.
- What the chart costs. It never holds more than a few patterns' rows at once, and only counts the sizes on which no decision stands, in the patterns that it lists.
- That a hidden pattern doesn't show in a mutation's reply or the chart's order. src/access.tests plays scenes with and without a draft, a change to someone else's pattern, and a change to one that was taken back. It doesn't compare how long replies take.
- What happens when people act at once, a reply is lost or the server crashes.
- Accounts, roles and mail.

test/largest.py takes the largest allowed pattern through the built server, and then a chart with 125 more of them, before and after their designer is disabled.

## Where things are
- share/ has the knitting, which the page and the server both use. Start at instructions.stet and design.stet. share/proofs/ has lemmas, which a reader can skip.
- src/ is the server. pattern.stet has corrections and decisions, and access.stet says who may do what.
- site/ is the page, which starts in site/src/app.stet.
- NOTES.md has the rules, and any open question about SPEC.md.

The page uses Stet's look, data_table, sortable, dialog, menus, tabs, toasts, tooltips and icons. It leaves out a few parts that might have fit.
- Changes are drawn from the diff library's words and not by diff_view, which speaks of paragraphs or lines and can't say which row a removed one came after.
- A pattern's rows move by a menu, since sortable doesn't suit a table.
- The row builder is a form and not data_table's grid, since a row has nested repeats and is saved as a whole.
- A stitch is picked with a plain select, since nine choices don't need a combobox.
- The drawings are small enough to see whole, so they aren't zoomable. No screen needs panes or shortcuts.

## Putting it online
Stet's pages are experimental, and `stet doc KNOWN.pages` lists their known bugs.

For a hosting service, run `stet release --verify --target x86_64-linux-gnu` and then `stet deploy docker`, which adds a Dockerfile and out/backup. Ship everything in out/, and give it these settings. `stet doc DEPLOY BACKUPS` has the rest.
- HOST=0.0.0.0 serves other machines, and PORT is 8080 by default. HOSTS lists the names that people call it by, separated by commas, such as notes.example.com or a router's nas.lan or nas.fritz.box. The server refuses any other, apart from an address or a local name such as localhost.
- STET_BEHIND_PROXY=https says that a proxy in front of it handles TLS. With no proxy, as on a local network, set it to `none`. Passwords and cookies then travel unencrypted.
- DATA is the folder that it saves in, which has to be on a disk that lasts. After the first start, set DATA_THERE=1, so that it won't start empty if that disk is missing. Back it up with `out/backup --from FOLDER --to NEW_FOLDER`, and never with cp.
- ADMIN_EMAIL and ADMIN_PASSWORD add an admin. Use an address that's yours, since its mail can reset the password. If no admin can sign in, a new address adds another.
- SMTP is the mail relay's HOST:PORT, and SMTP_LOGIN is user:password@HOST if it needs a login. MAIL_FROM is the sender's address, and SITE_URL is where a mail's links lead.
