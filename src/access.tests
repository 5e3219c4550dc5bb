import calls { Edit, Seen }
import server/access_test { Customer }
import server/scenarios { TestClient, anonymous }
import server/two_worlds
import ./account { joined, signed_in }
import ./main { play }
import ./patterns { editor, sent, sheet_of }
import ./people { invited }
import ./reviews { deciding }
import ./rows { adding, rewriting, rows_of, written }
import ./sample

// This fails if a user can see or change what's another's, or use what's only for staff. It finds
// each export by itself, so keep it when you replace the example. If the app is meant to share
// something, list that here.
test "each route keeps users apart" with scenarios {
  set_time_limit(5m)
  access_test.run(play, set_up_users, [
    :shared("/_calls/account/join"),
    :shared("/_calls/reset/*"),
  ])
}

// The test above lets a `:shared` route send anything. This one plays a scene twice, changing only
// a secret, and fails if any route then sends an outsider something different. Copy it for each
// thing that your app hides, such as a private title or a bid.
test "only an editor can tell what a member's email address is" with scenarios {
  set_time_limit(5m)
  two_worlds.run(play, worlds => {
    (admin, (bo, _)) = (signed_in("admin"), invited("bo"))
    _ = worlds.secretly_either(
      owner: admin,
      outsiders: [bo, anonymous()],
      () => admin.post_call(Server.people.invite("Ann", "ann@example.com", :designer)),
      () => admin.post_call(Server.people.invite("Ann", "amy@example.com", :designer)),
    )
  })
}

test "nobody else can tell that a designer has a draft, not even an admin" with scenarios {
  set_time_limit(5m)
  two_worlds.run(play, worlds => {
    (ann, bo, eve) = (joined("ann"), joined("bo"), editor("eve"))
    _ = worlds.secretly(
      owner: ann,
      outsiders: [bo, eve, signed_in("admin"), anonymous()],
      () => ann.post_call(Server.sample.add()),
    )
  })
}

test "a designer can't tell what's in a pattern that another has sent" with scenarios {
  set_time_limit(5m)
  two_worlds.run(play, worlds => {
    (ann, bo) = (joined("ann"), joined("bo"))
    id = sent(ann)
    (seen, rewrite) = (sheet_of(ann, id), rewriting(ann, id, 1, "k1"))
    _ = worlds.secretly(
      owner: ann,
      outsiders: [bo, anonymous()],
      () => ann.post_call(adding(id, "p7")),
    )

    sizes = seen.design.sizes
    _ = bo.post_call(rewrite)
    _ = bo.post_call(Server.rows.delete(id, Seen.of(seen.design.rows[0])))
    _ = bo.post_call(Server.patterns.change_sizes(id, Edit.of(sizes, sizes.reversed())))
    _ = bo.post_call(Server.patterns.delete(id, Seen.of(seen.edited_at)))
  })
}

// List what a lower role may use after `except`, so that a route that's added later is refused too.
const only_for_admins = """
  /_calls/people/* except /_calls/people/list /_calls/people/invite /_calls/people/withdraw
  /_calls/people/set_disabled
  """

// This is called for each of two users, on one server. If the test can't make an export work, it
// prints a line to add here, and a release waits for that.
fn set_up_users(name: Str) -> Customer {
  (user, signed_out, admin) = (joined(name), joined("old-{name}"), signed_in("admin"))
  expect signed_out.post("/_calls/sign_out", "").status() == 204
  ((clerk, _), (leaver, leaver_id)) =
    (invited("clerk-{name}", :editor), invited("left-{name}", :editor))
  use_a_pattern(user, clerk, name)
  Customer {
    people: [user],
    staff: [copy admin, copy clerk],  // They may see every user's data.
    staff_only: ["/_calls/people/*", "/_calls/reviews/decide"],
    refused: [(signed_out, "/_calls/account/my_name"), (clerk, only_for_admins)],
    leavers: [(leaver, admin.new_call(Server.people.set_disabled(leaver_id, true)))],
  }
}

// The test can't make up calls whose arguments have to agree, so these show it how.
fn use_a_pattern(designer: TestClient, reviewer: TestClient, name: Str) {
  id = written(designer, title: "{name}'s hat")
  rows = rows_of(designer, id)
  designer.send(adding(id, "[k2, p2] twice, sl1, m1, yo, kfb, p2tog, ssk", before: rows[0].id))
  designer.send(Server.rows.move(id, rows[1].id, rows[0].id))
  designer.send(Server.rows.delete(id, Seen.of(rows[2])))
  _ = designer.send(rewriting(designer, id, 1, "k16 (20, 24)"))
  designer.send(Server.patterns.set_sent(id, true))
  reviewer.send(deciding(reviewer, id, 0, :returned, "Check row 2."))
}
