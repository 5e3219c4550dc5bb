import calls { Edit, Seen }
import json
import server/access_test { Customer }
import server/scenarios { TestClient, anonymous, checkpoint }
import server/two_worlds
import ../share/arranging { ChosenRepeat }
import ../share/design { Row, RowRepeat }
import ../share/reading { Pasted }
import ./helpers/designing {
  adding, recounting, removing, repeating, resizing, rewriting, rows_of, sent, sheet_of, typing,
  written,
}
import ./helpers/reviewing { deciding, pressing, pressing_on }
import ./helpers/users { editor, invited, joined, mailed_code, signed_in }
import ./history
import ./main { play }
import ./pattern { Details }
import ./patterns
import ./people
import ./repeats
import ./reset
import ./reviews { SizeOnScreen }
import ./rows
import ./sample
import ./sheets { Sheet }

// This fails if a user can see or change what's another's, or use what's only for staff. It finds
// each export by itself, so keep it when you replace the example. If the app is meant to share
// something, list that here.
test "each route keeps users apart" with scenarios {
  set_time_limit(5m)
  access_test.run(play, set_up_users, [
    :shared("/_calls/account/join"),
    :shared("/_calls/reset/*"),
  ])
}

// The test above lets a `:shared` route send anything. This one plays a scene twice, changing only
// a secret, and fails if any route then sends an outsider something different. Copy it for each
// thing that your app hides, such as a private title or a bid.
test "only an editor can tell what a member's email address is" with scenarios {
  set_time_limit(5m)
  two_worlds.run(play, worlds => {
    (admin, (bo, _)) = (signed_in("admin"), invited("bo"))
    _ = worlds.secretly_either(
      owner: admin,
      outsiders: [bo, anonymous()],
      () => admin.post_call(Server.people.invite("Ann", "ann@example.com", :designer)),
      () => admin.post_call(Server.people.invite("Ann", "amy@example.com", :designer)),
    )

    seen = sheet_of(admin, sent(admin))
    for outsider in [bo, anonymous()] { probe(outsider, seen) }
  })
}

// Makes each call that names a pattern, with arguments that would work for its designer or for an
// editor. two_worlds can't make those up, since they have to agree with one another.
fn probe(outsider: TestClient, sheet: Sheet) {
  (id, sizes, first) = (sheet.id, sheet.design.sizes, sheet.design.rows[0])
  (size_ids, row) = (sheet.design.size_ids(), Row { ..first.row, note: "Mine." })
  shown = SizeOnScreen {
    size_id: sizes[0].id,
    instructions: sheet.design.instructions_at(0),
    last_decided_at: sheet.reviews.first_where(it => it.size_id == sizes[0].id)?.decided_at,
  }

  chosen = ChosenRepeat {
    first_id: first.id,
    last_id: first.id,
    repeat: RowRepeat { more: List.filled(sizes.size, 1) },
  }

  repeat_id = sheet.design.repeats.first()?.id else ""
  replies = [
    outsider.post_call(Server.sheets.one(id)),
    outsider.post_call(Server.history.page(id, "")),
    outsider.post_call(Server.history.comment(id, "Hello.")),
    outsider.post_call(Server.reviews.decide(id, Seen.of(shown), :approved)),
    outsider.post_call(Server.reviews.decide(id, Seen.of(shown), :returned, "No.")),
    outsider.post_call(pressing_on(sheet)),
    outsider.post_call(Server.rows.add(id, Seen.of(size_ids), first.id, [row])),
    outsider.post_call(Server.rows.paste(id, Seen.of(size_ids), [], Pasted { rows: [row] })),
    outsider.post_call(
      Server.rows.change(id, Seen.of(size_ids), first.id, Edit.of(first.row, row))
    ),
    outsider.post_call(Server.rows.move(id, first.id, none)),
    outsider.post_call(Server.rows.delete(id, Seen.of(first))),
    outsider.post_call(Server.repeats.add(id, Seen.of(size_ids), chosen)),
    outsider.post_call(
      Server.repeats.change(id, Seen.of(size_ids), repeat_id, Edit.of(chosen, chosen))
    ),
    outsider.post_call(Server.repeats.delete(id, repeat_id, Seen.of(chosen))),
    outsider.post_call(Server.patterns.change_details(id, Edit.of(sheet.details, sheet.details))),
    outsider.post_call(resizing(sheet, sizes.reversed())),
    outsider.post_call(Server.patterns.set_sent(id, true)),
    outsider.post_call(Server.patterns.delete(id, Seen.of(sheet.edited_at))),
  ]

  expect replies.all(reply => reply.status() == 404 or reply.status() == 401)
  lookup = outsider.post_call(Server.sheets.look_up(id))
  expect lookup.status() == 401 or lookup.contains("There's no such pattern")
}

test "nobody else can tell that a designer has a draft, not even an admin" with scenarios {
  set_time_limit(5m)
  two_worlds.run(play, worlds => {
    (ann, bo, eve, admin) = (joined("ann"), joined("bo"), editor("eve"), signed_in("admin"))

    // Every copy of the sample has the same sizes and rows.
    sample = sheet_of(bo, bo.send(Server.sample.add()))
    added = worlds.secretly(
      owner: ann,
      outsiders: [bo, eve, admin, anonymous()],
      () => ann.post_call(Server.sample.add()),
    )

    id = json.decode<Text>(added.body)
    for outsider in [bo, eve, admin, anonymous()] { probe(outsider, Sheet { ..sample, id }) }
  })
}

test "a designer can't tell what's in a pattern that another has sent" with scenarios {
  set_time_limit(5m)
  two_worlds.run(play, worlds => {
    (ann, bo) = (joined("ann"), joined("bo"))
    id = sent(ann)
    seen = sheet_of(ann, id)
    _ = worlds.secretly(
      owner: ann,
      outsiders: [bo, anonymous()],
      () => ann.post_call(adding(id, "p7")),
    )

    for outsider in [bo, anonymous()] { probe(outsider, seen) }

    // This link is someone else's, since using it would sign Bo out.
    (_, since) = (joined("cy"), checkpoint())
    bo.send(Server.reset.send_link("cy@example.com"))
    bo.send(Server.reset.set_password(mailed_code("cy", since), "another-password"))
  })
}

type Afterward = rewritten | resized | retitled | commented | deleted

// An editor knows this pattern's id, rows and history, so they can make calls that a stranger
// couldn't. They mustn't be able to tell that it has been changed, or even deleted.
test "an editor learns nothing more of a pattern once it's taken back" with scenarios {
  set_time_limit(5m)
  afterward = each(Afterward.rewritten, :resized, :retitled, :commented, :deleted)
  two_worlds.run(play, worlds => {
    (ann, eve) = (joined("ann"), editor("eve"))
    id = sent(ann)
    ann.send(repeating(ann, id, 1))
    eve.send(deciding(eve, id, 0, :approved))
    (seen, rewrite) = (sheet_of(eve, id), rewriting(eve, id, 1, "k1"))
    ann.send(Server.patterns.set_sent(id, false))
    _ = worlds.secretly(owner: ann, outsiders: [eve], () => match afterward {
      :rewritten => ann.post_call(rewrite)
      :resized => ann.post_call(resizing(seen, seen.design.sizes[1..]))
      :retitled => ann.post_call(Server.patterns.change_details(id, Edit.of(seen.details, Details {
        title: "Cap",
      })))
      :commented => ann.post_call(Server.history.comment(id, "Start again."))
      :deleted => ann.post_call(Server.patterns.delete(id, Seen.of(seen.edited_at)))
    })

    probe(eve, seen)
  })
}

// List what a lower role may use after `except`, so that a route that's added later is refused too.
const only_for_admins = """
  /_calls/people/* except /_calls/people/list /_calls/people/invite /_calls/people/withdraw
  /_calls/people/set_disabled
  """

// This is called for each of two users, on one server. If the test can't make an export work, it
// prints a line to add here, and a release waits for that.
fn set_up_users(name: Str) -> Customer {
  (user, signed_out, admin) = (joined(name), joined("old-{name}"), signed_in("admin"))
  expect signed_out.post("/_calls/sign_out", "").status() == 204
  ((clerk, _), (leaver, leaver_id)) =
    (invited("clerk-{name}", :editor), invited("left-{name}", :editor))
  use_a_pattern(user, clerk, name)
  Customer {
    people: [user],
    staff: [copy admin, copy clerk],  // They may see every user's data.
    staff_only: ["/_calls/people/*", "/_calls/reviews/decide", "/_calls/reviews/approve_waiting"],
    refused: [(signed_out, "/_calls/account/my_name"), (clerk, only_for_admins)],
    leavers: [(leaver, admin.new_call(Server.people.set_disabled(leaver_id, true)))],
  }
}

const every_kind = "[k2, p2] twice, sl1, m1, yo, kfb, k2tog, p2tog, ssk to end. 9 sts"

// The test can't make up calls whose arguments have to agree, so these show it how.
fn use_a_pattern(designer: TestClient, reviewer: TestClient, name: Str) {
  id = written(designer, title: "{name}'s hat")
  rows = rows_of(designer, id)
  designer.send(adding(id, every_kind, before: rows[0].id))
  skipped_by_some = Row { ..rows[0].row, is_worked: [false, true, false] }
  designer.send(Server.rows.add(id, Seen.of([0, 1, 2]), none, [skipped_by_some]))
  designer.send(Server.rows.move(id, rows[1].id, rows[0].id))
  designer.send(Server.rows.delete(id, Seen.of(rows[2])))
  _ = designer.send(rewriting(designer, id, 1, "k16 (20, 24)"))
  designer.send(typing(designer, id, "{every_kind}\nRep last row once more. 9 sts"))
  designer.send(Server.rows.paste(id, Seen.of([0, 1, 2]), [], Pasted { rows: [skipped_by_some] }))
  designer.send(repeating(designer, id, 1))
  designer.send(removing(designer, id))
  _ = designer.send(recounting(designer, id, [2, 2, 2]))
  designer.send(Server.patterns.set_sent(id, true))
  reviewer.send(deciding(reviewer, id, 0, :returned, "Check row 2."))
  _ = reviewer.send(pressing(reviewer, sent(designer, title: "{name}'s cowl")))
}
