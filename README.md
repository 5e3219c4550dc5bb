# Stitch Check

A knitting magazine's pattern checker. A designer enters the cast-on for each size and builds the rows, in a form or by pasting notation such as `[k6, k2tog] 10 (11, 12) times`. The app follows the stitch count in every size, and points to the first row that fails. Editors approve or return each size, and a chart shows which are ready. A correction cancels approval for just the sizes that it changes, and the editor is shown what changed.

## Starting it
It's written in Stet. The tests and `stet run --watch` need Node 22.15 or later, and the scripts in test/ also need Python 3.

    ADMIN_EMAIL=you@example.com ADMIN_PASSWORD=a-long-password stet run --watch

Open http://127.0.0.1:8081. Anyone can join as a designer, with a code that's mailed to them, which `stet run` prints. "Try a sample" gives them a hat with one wrong number in it. The admin is an editor, and makes others editors under People. Editors can invite and disable designers, and admins can demote or disable each other.

    stet prove --thorough              # proves the claims
    stet test --thorough --scripts     # runs all the tests, and the built server

## What's proved
These are proved for every change that the server can make, and are checked again as each is saved (src/state.stet, src/rules.stet).
- An approved size has at least one row, each row uses exactly the stitches left by the one before, and its instructions are the ones recorded with the approval.
- A correction cancels the approval of each size whose instructions changed, and of no other.
- Only a pattern's designer can change its details, sizes or rows, send it, take it back or delete it.
- Only an editor can approve or return a size, in their own name, on someone else's pattern that has been sent.
- A history entry is in the name of whoever added it. It's never edited, and only goes when its pattern does.

These are proved of the functions that decide them.
- The mistake that's found in a size is its first, with the right two numbers, and none is found if every row fits.
- The count never stands in the way of approving a size that adds up.
- A size is called approved only while its approval stands, and a pattern ready only when it's sent and every size is approved.
- A saved pattern or history opens only for its designer, or for an editor while the pattern is sent. The compiler checks that nothing else can look inside one, apart from the rules above.

## What's only tested
- Picking one size's instructions out of the pattern, and adding up what a row uses and leaves. The proofs above rest on both. The sums are compared with a model that knits a stitch at a time.
- Reading and writing notation, and that a mutation saves what it was asked to.
- That a decision is refused if its size has changed on the editor's screen, and what happens when people act at once, a reply is lost or the server crashes.
- That replies give away nothing about someone else's pattern, and that the history records each event. That a deleted pattern leaves no history is checked on every change.
- Everything on the page, including the row numbers, the counts, the chart and the drawings.

test/largest.py takes the largest allowed pattern through the built server.

## Where things are
- share/ has the knitting, which the page and the server both use. Start at instructions.stet and design.stet.
- src/ is the server. pattern.stet has corrections and decisions, and access.stet says who may do what.
- site/ is the page, which starts in site/src/app.stet.
- NOTES.md has the rules, and the open questions about SPEC.md.

The page uses Stet's look, data_table, sortable, diff_view, dialog, menus, tabs, toasts, tooltips and icons. It leaves out a few parts that might have fit.
- A pattern's rows move by a menu, since sortable doesn't suit a table.
- The row builder is a form and not data_table's grid, since a row has nested repeats and is saved as a whole.
- A stitch is picked with a plain select, since nine choices don't need a combobox.
- The drawings are small enough to see whole, so they aren't zoomable. No screen needs panes or shortcuts.

## Putting it online
Stet's pages are experimental, and `stet doc KNOWN.pages` lists their known bugs.

For a hosting service, run `stet release --verify --target x86_64-linux-gnu` and then `stet deploy docker`, which adds a Dockerfile and out/backup. Ship everything in out/, and give it these settings. `stet doc DEPLOY BACKUPS` has the rest.
- HOST=0.0.0.0 serves other machines, and PORT is 8080 by default. HOSTS lists the names that people call it by, separated by commas, such as notes.example.com or a router's nas.lan or nas.fritz.box. The server refuses any other, apart from an address or a local name such as localhost.
- STET_BEHIND_PROXY=https says that a proxy in front of it handles TLS. With no proxy, as on a local network, set it to `none`. Passwords and cookies then travel unencrypted.
- DATA is the folder that it saves in, which has to be on a disk that lasts. After the first start, set DATA_THERE=1, so that it won't start empty if that disk is missing. Back it up with `out/backup --from FOLDER --to NEW_FOLDER`, and never with cp.
- ADMIN_EMAIL and ADMIN_PASSWORD add an admin. Use an address that's yours, since its mail can reset the password. If no admin can sign in, a new address adds another.
- SMTP is the mail relay's HOST:PORT, and SMTP_LOGIN is user:password@HOST if it needs a login. MAIL_FROM is the sender's address, and SITE_URL is where a mail's links lead.
