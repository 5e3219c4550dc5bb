# Stitch Check

Stitch Check is a web app that helps a knitting magazine check its patterns before they're printed. A pattern gives different numbers for each garment size, and any of them can be wrong. A designer enters the rows, and the app follows the stitch count in every size and points to the first row that fails. An editor then approves or returns each size, and a chart shows which patterns are ready. If the designer makes a correction, only the sizes that it changes lose their approval.

## Trying it
The app is written in Stet, and this example also needs Node 22.15 or later. Start the server from this folder, and then open http://127.0.0.1:8081.

    ADMIN_EMAIL=you@example.com ADMIN_PASSWORD=a-long-password stet run --watch

1. **Join as a designer.** Press "Create an account", fill in the form with the address ann@example.com, and press "Join". No mail is sent on your own machine, so copy the code that the server prints into the form, and press "Join" again.
2. **Start a pattern.** Press "New pattern", and call it Hat. Have the sizes S, M and L cast on 16, 20 and 24 stitches, and press "Start the pattern".
3. **Add its rows.** Paste these lines into "Or type or paste rows", and press "Add these rows". The numbers `4 (5, 5)` are for S, M and L, in that order.

       [k2, p2] to end
       [k2, k2tog] 4 (5, 5) times
       Knit. 12 (15, 18) sts

4. **Correct the failure.** S and M add up, but the app says, "Size L. Row 2 uses 20 stitches, but row 1 leaves 24." Press "Correct it", change L's number beside "Times" from 5 to 6, and press "Save the row". Now that all three add up, press "Send to the editors".
5. **Approve it as an editor.** Sign out, and sign in as you@example.com with the password a-long-password. Open Hat from the chart, and press "Approve 3 sizes". The pattern is now "Ready".

An editor can also open one size, to approve just that size or to return it with a note. For a longer pattern, a designer who has none yet can press "Try a sample", which gives them a hat with one wrong number in it.

Anyone who joins is a designer. The admin is also an editor, and makes other people editors under People. Editors can design too, but another editor has to check their patterns. Editors can invite and disable designers, and admins can demote or disable each other.

## Writing rows
A designer can build each row in a form, or type it as the magazine would print it. "How to write a row", on a pattern's screen, explains all of the notation.

| To write | Type |
|-|-|
| Plain stitches | `k30 (34, 38)`, `p2` or `sl1`, or `Knit` or `Purl` for a whole row |
| An increase or a decrease | `m1` or `yo`, which use no stitch, `kfb`, which uses one, or `k2tog`, `p2tog` or `ssk` |
| Stitches that are repeated | `[k6, k2tog] 10 (11, 12) times` |
| An open part, which goes on until it's told to stop | `k to end` or `[k2, p2] to last 3 sts` |
| A repeat of rows | `Repeat rows 1-6 14 (16, 18) more times` |
| The count after a row or a repeat | `Purl. 78 (86, 94) sts` |

The notation has these limits.
- Without brackets, only the stitch just before "to" is repeated, so `yo, k2tog to end` repeats only the k2tog.
- A rib is written `[k1, p1] to end`. After another instruction, a plain stitch with a number can't come just before "to", so `k1, p1 to end` is refused.
- `k2 to end` and `rep from * 3 times` could each mean two things, and are refused too.
- A repeat of rows has to say "more", and has to end at the row just above it. A repeat that's written in a row's note is only text, and isn't counted.
- Numbers are typed without thousands commas, as in `k1000`, since a comma separates the sizes' numbers.
- A pattern is one piece of knitting, with up to 12 sizes and 300 rows. A row has up to 40 instructions, and no number is over 9,999.

A pattern that doesn't add up can still be saved and sent.

## What's proved, and what's only tested
Something that's proved holds for every pattern and every request, and the compiler has checked the reasoning. Something that's tested has only been tried on examples. These commands check both, and the second also needs Python 3.

    stet prove --thorough
    stet test --thorough --scripts

Below, a size's *instructions* are all that its knitter would be handed: its name, its cast-on, and the rows and repeats that it works, with their notes and stated counts. A *decision* is an editor's approval or return of one size.

### Proved
The proofs trust Stet's own storage and sign-in. They say that an answer is right, but not that a request can't crash or run out of memory or time. They know people by their accounts, and not by their names, which two people can share. They hold an editor to the instructions that their browser sent, and don't cover what it drew.

**The count is right.**
- A size adds up just when it has a row, and could be knitted a stitch at a time through every repeat. That means that each row uses exactly the stitches that are left, each open part uses a stitch and stops where it says, and each stated count is true. A row's count is for its first time, and a repeat's is for after its last. A row with an open part also can't leave over 9,999 stitches.
- The failure that's worked out for a size is the first that its knitter would meet. It has the right row or repeat, the right time through, and the right counts.
- The counts that are worked out for the table are right for each row's first time, and for the end of each repeat that's in the size's instructions. So is the count that a new row is checked against.

**Each size gets its own instructions.**
- They have just the stitches, repeats, notes and stated counts that the pattern gives that size, in order. They leave out the rows that it skips, and the stitches whose number is 0. They also leave out a repeat if the size skips all its rows, or if it's worked 0 more times and states no count.
- A size's rows and repeats stay the same when another size's numbers change, or when other sizes are added, moved or removed. They also stay the same when the designer adds or removes a row or a repeat that it leaves out, or a part of a row that isn't open and whose number is 0 for it. For a row, this assumes that each repeat keeps its other rows, which is only tested.

**An approval can be relied on.**
- An approved size adds up, and still has the instructions that were approved. The server's own check of this always comes to an answer, however large the counts.
- A decision ends when its own size's instructions change. Otherwise it lasts, unless an editor replaces it or the pattern is deleted.
- Only an editor can decide, under their own account, and only on someone else's pattern that has been sent.
- On a size's own screen, such a decision is accepted just when the editor's page was up to date, and it either approves a size that adds up or returns one with a note. Up to date means that the page had the size's present instructions and its latest decision. The verdict is saved on those instructions, and no other size or pattern changes.
- If a press of "Approve 3 sizes" is accepted, the page was up to date for each size that it named, and just those sizes are approved. It replaces no decision that stands. It never approves a size that's back as it was returned, even if that was changed in between.
- The server reports a size as approved or returned just while that decision stands, and a pattern as ready just when it's sent and every size is approved. With a pattern, it sends each size's latest decision and note, and says whether a correction has ended it.

**Patterns are private, and their histories are honest.**
- Only a pattern's designer can change it, send it, take it back or delete it. Only a draft can be deleted.
- A pattern opens just for its designer and, while it's sent, for editors. Anyone else who asks for it, or for its history, gets the same answer as if it didn't exist.
- A person's chart has just the patterns that open for them. It leaves out those of a disabled designer that aren't ready, unless they ask for those too.
- Only someone who can see a pattern adds to its history, under their own account and at the present time. An entry is never edited, and is deleted just when its pattern is. The server marks an entry as the designer's just when that pattern's designer made it.
- While a pattern is sent or has a decision on it, each change to its title, issue or description is recorded, with the whole old and new text of just what changed.

When a new release starts, it checks that the approved sizes which are already saved add up. It takes the rest of the saved data on trust.

### Checked as the server runs
These aren't proved, but the server refuses any change that would break them.
- Repeats of rows don't overlap, and no size works over 2,000 rows.
- Only an editor can set someone else's name.
- Each change to the server's list of disabled people agrees with that person's account.

### Only tested
- Everything on the screen is only tested. That includes showing the proved counts in the right places, the wording and the reason given for a failure, the drawings, people's names, and the "Designer" mark in a history.
- An editor is stopped once, with a warning, if a size changes while they have it open. The tests also try that when the pattern is taken back, the size is removed, or the editor is demoted, signed out or offline. They try double presses, and late or lost replies.
- The button "Approve 3 sizes" counts the right sizes, works when it should, and gives each size one entry in the history.
- Typed rows are read as they were meant, and are written back the same way. The table of which stitches increase or decrease is right.
- A correction saves the rows that it was asked to, a new size copies the right numbers, and a repeat keeps its rows when others are added, moved or deleted. An editor's note is saved as they wrote it.
- The editor is shown the right rows and repeats as changed, added or removed.
- The other figures and labels are right, such as how often an open part is worked, how many rows a size works in all, and whether a size is "To review" or "Corrected". The tests compare those with knitting made-up patterns a stitch at a time, and with a simple model of the server.
- The history records every other event, has one entry for each save that changes the details, and loses none between its pages.
- Nothing else that the server sends gives away a hidden pattern. How long its replies take isn't compared.
- The list of disabled people is kept up to date, and long patterns that are hidden or decided on don't slow the chart.
- Nothing is lost or half saved when people act at once, a reply is lost or the server crashes.
- Accounts, roles and mail work, and so do steps 1 to 5 of the example above.

test/largest.py takes the largest patterns that are allowed through the built server. slow/back_catalog.sh does the same for a chart with 126 of them, and has to be run by hand. That an earlier release's patterns keep their counts and approvals was checked by hand.

## Where things are
- share/ has the knitting, which the page and the server both use. Start at instructions.stet and design.stet. share/proofs/ has steps of proofs, which a reader can skip.
- src/ is the server. pattern.stet has corrections and decisions, and access.stet says who may do what. Most of the tests are here too, with their helpers in src/helpers/.
- site/ is the page, which starts in site/src/app.stet.
- support/chromium.sh starts the browser for test/play.sh.
- NOTES.md has the rules that always hold, and the smaller ones that this page leaves out. AGENTS.md has advice for whoever changes the code.

The page uses Stet's look, data_table, sortable, dialog, menus, tabs, toasts, tooltips and icons. It leaves out a few parts that might have fit.
- Changes are drawn from the diff library's words and not by diff_view, which speaks of paragraphs or lines and can't say which row a removed one came after.
- A pattern's rows move by a menu, since sortable doesn't suit a table.
- The row builder is a form and not data_table's grid, since a row has nested repeats and is saved as a whole.
- A stitch is picked with a plain select, since nine choices don't need a combobox. So are a repeat's first and last rows, which are in the order of their numbers.
- The drawings are small enough to see whole, so they aren't zoomable. No screen needs panes or shortcuts.

## Putting it online
Stet's pages are experimental, and `stet doc KNOWN.pages` lists their known bugs.

**Anyone who joins can fill the server.** There's no limit on what one designer saves, and once it's full, other people's saves are refused too. Disabling that designer frees nothing, and no admin can see or delete their drafts. To allow invitations only, set `anyone_may_join` to `false` in share/joining.stet, and make a new release. Editors then invite each designer under People, and those who have already joined keep their accounts.

For a hosting service, run `stet release --verify --target x86_64-linux-gnu` and then `stet deploy docker`, which adds a Dockerfile and out/backup. Ship everything in out/, and give it these settings. `stet doc DEPLOY BACKUPS` has the rest.
- HOST=0.0.0.0 serves other machines, and PORT is 8080 by default. HOSTS lists the names that people call it by, separated by commas, such as notes.example.com or a router's nas.lan or nas.fritz.box. The server refuses any other, apart from an address or a local name such as localhost.
- STET_BEHIND_PROXY=https says that a proxy in front of it handles TLS. With no proxy, as on a local network, set it to `none`. Passwords and cookies then travel unencrypted.
- DATA is the folder that it saves in, which has to be on a disk that lasts. After the first start, set DATA_THERE=1, so that it won't start empty if that disk is missing. Back it up with `out/backup --from FOLDER --to NEW_FOLDER`, and never with cp.
- ADMIN_EMAIL and ADMIN_PASSWORD add an admin. Use an address that's yours, since its mail can reset the password. If no admin can sign in, a new address adds another.
- SMTP is the mail relay's HOST:PORT, and SMTP_LOGIN is user:password@HOST if it needs a login. MAIL_FROM is the sender's address, and SITE_URL is where a mail's links lead.
