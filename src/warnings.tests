// An editor is warned of a correction that came while their screen was open, whatever else did.
import calls { Edit, Seen }
import test_server { NetworkMode }
import test_tabs { BrowserTab, css }
import server/scenarios { TestClient, wait }
import ../share/design { GarmentSize }
import ../share/instructions { Count }
import ../share/status { Status }
import ../share/stitches { Stitch }
import ./helpers/designing { cast_on, recounting, rewriting, rows_of, sent, set_sizes, sheet_of }
import ./helpers/reviewing { approve, deciding, statuses_of }
import ./helpers/samples { three_sizes }
import ./helpers/screens { approve_buttons, errors_in, is_warned, pasted }
import ./helpers/users { editor, invited, joined, signed_in }
import ./main { play }
import ./patterns
import ./people
import ./rows

with scenarios, test_tabs

type Screen = size_s | all_sizes

// Presses this screen's Approve button until it works, and expects to be stopped and warned this
// many times.
fn expect_stops(stops: Int, screen: Screen, tab: BrowserTab, ann: TestClient, id: Str) {
  before = statuses_of(ann, id)
  if screen is :size_s {
    expect before[0] is :waiting and approve_buttons(tab) == ["Approve S"]
  }

  for _ in 0..stops {
    tab.click(approve_buttons(tab)[0])
    expect statuses_of(ann, id) == before and is_warned(tab)
  }

  tab.click(approve_buttons(tab)[0])
  approved: List<Status> = match screen {
    :size_s => [Status.approved] + before[1..]
    :all_sizes => before.map(it => if it.needs_editor() { :approved } else { it })
  }

  expect statuses_of(ann, id) == approved and not is_warned(tab)
}

// Changes the first row's stitch, in whichever sizes the pattern has.
fn set_stitch(ann: TestClient, id: Str, stitch: Stitch) {
  (size_ids, placed) = (sheet_of(ann, id).design.size_ids(), copy rows_of(ann, id)[0])
  var row = copy placed.row
  row.parts[0].steps[0].stitch = stitch
  _ = ann.send(Server.rows.change(id, Seen.of(size_ids), placed.id, Edit.of(placed.row, row)))
  wait(15s)
}

fn sign_in_again(tab: BrowserTab) {
  tab.type("Email", "eve@example.com")
  tab.type("Password", "a-password")
  tab.click("Sign in")
}

// What can keep a size's instructions from an editor whose screen is open.
type Gap = taken_back | size_removed | demoted | signed_out | tab_hidden | offline

// When the instructions change. `undone` is a change that's made and unmade within the gap.
type Timing = not_at_all | undone | before | during | after | throughout

// Opens this screen of a new pattern, and takes it through the gap. Returns Eve's tab, Ann and the
// pattern's id.
fn after_gap(screen: Str, field: Str, gap: Gap, timing: Timing) -> (BrowserTab, TestClient, Text) {
  (ann, (eve, eve_id), admin) = (joined("ann"), invited("eve", :editor), signed_in("admin"))

  // These are all alike, so S gets the same numbers back if it's removed and added again.
  sizes = three_sizes().map(size => GarmentSize { ..size, cast_on: 16 })
  id = sent(ann, "k16")
  set_sizes(ann, id, sizes)
  tab = eve.open_tab("/patterns/{id}{screen}")

  // A page that nobody has touched is reloaded when its session ends, which reopens the screen.
  if gap is :signed_out { tab.type(field, "So far, so good.") }
  if timing is :before | :throughout { set_stitch(ann, id, :p) }
  for is_away in [true, false] {
    match gap {
      :taken_back => ann.send(Server.patterns.set_sent(id, not is_away))
      :size_removed => set_sizes(ann, id, if is_away { sizes[1..] } else { sizes })
      :demoted =>
        admin.send(Server.people.set_role(eve_id, if is_away { :designer } else { :editor }))
      :signed_out => {
        admin.send(Server.people.set_disabled(eve_id, is_away))
        if not is_away { sign_in_again(tab) }
      }
      :tab_hidden => if is_away { tab.hide() } else { tab.show() }
      :offline => tab.set_network(if is_away { :offline } else { :ok })
    }

    wait(1m)
    if is_away and timing is :during | :undone | :throughout { set_stitch(ann, id, :sl) }
    if is_away and timing is :undone { set_stitch(ann, id, :k) }
  }

  if timing is :after | :throughout { set_stitch(ann, id, :p) }
  (tab, ann, id)
}

// ## On a size's own screen

test "Approve is stopped once if the size changes while it's on the screen" {
  play(() => {
    (ann, eve) = (joined("ann"), editor("eve"))
    id = sent(ann, "k16 (20, 24)")
    tab = eve.open_tab("/patterns/{id}/sizes/0")
    _ = ann.send(rewriting(ann, id, 1, "p16 (20, 24)"))
    wait(15s)
    tab.click("Approve S")
    expect is_warned(tab) and statuses_of(ann, id)[0] is :waiting
    tab.click("Approve S")
    expect statuses_of(ann, id)[0] is :approved
  })
}

test "Approve or Return is stopped once if the size changed while it was taken back" {
  play(() => {
    (ann, eve) = (joined("ann"), editor("eve"))
    id = sent(ann, "k16 (20, 24)")
    tab = eve.open_tab("/patterns/{id}/sizes/0")
    ann.send(Server.patterns.set_sent(id, false))
    wait(1m)
    _ = ann.send(rewriting(ann, id, 1, "p16 (20, 24)"))
    ann.send(Server.patterns.set_sent(id, true))
    wait(15s)
    expect tab.is_visible("p16")

    (button, outcome) = each(("Approve S", Status.approved), ("Return S", Status.returned))
    tab.type("Note for the designer", "Noted.")
    tab.click(button)
    expect statuses_of(ann, id)[0] is :waiting and is_warned(tab)
    tab.click(button)
    expect statuses_of(ann, id)[0] == outcome
  })
}

test "an editor is stopped once if their size's repeat changes, and not for another's" {
  (more, is_stopped): (List<Count>, Bool) = each(([2, 1, 1], true), ([1, 2, 2], false))
  play(() => {
    (ann, eve) = (joined("ann"), editor("eve"))
    (id, _) = pasted(ann, [16, 20, 24], "Knit\nRep row 1 once more")
    ann.send(Server.patterns.set_sent(id, true))
    tab = eve.open_tab("/patterns/{id}/sizes/0")
    _ = ann.send(recounting(ann, id, more))
    wait(15s)
    tab.click("Approve S")
    expect is_warned(tab) == is_stopped
    if is_stopped { tab.click("Approve S") }
    expect statuses_of(ann, id)[0] is :approved
  })
}

test "a size that leaves the screen and comes back is stopped once, just if it has changed" {
  set_time_limit(5m)
  (gap, timing) = (each(Gap.all), each(Timing.all))
  play(() => {
    (tab, ann, id) = after_gap("/sizes/0", "Note for the designer", gap, timing)
    expect_stops(if timing is :not_at_all | :undone { 0 } else { 1 }, :size_s, tab, ann, id)

    // Their own decision isn't taken for a change.
    tab.type("Note for the designer", "On second thought, no.")
    tab.click("Return S")
    expect statuses_of(ann, id)[0] is :returned
  })
}

fn resend_with(ann: TestClient, id: Str, row: Str) {
  ann.send(Server.patterns.set_sent(id, false))
  wait(1m)
  _ = ann.send(rewriting(ann, id, 1, row))
  ann.send(Server.patterns.set_sent(id, true))
  wait(15s)
}

test "sending a pattern again with a change to another size stops nothing" {
  play(() => {
    (ann, eve) = (joined("ann"), editor("eve"))
    id = sent(ann, "k16 (20, 24)")
    tab = eve.open_tab("/patterns/{id}/sizes/0")
    resend_with(ann, id, "k16 (20, 24), m1 0 (0, 1) times")
    expect_stops(0, :size_s, tab, ann, id)
  })
}

test "sending it yet again, unchanged, doesn't lose the warning" {
  play(() => {
    (ann, eve) = (joined("ann"), editor("eve"))
    id = sent(ann, "k16 (20, 24)")
    tab = eve.open_tab("/patterns/{id}/sizes/0")
    for _ in 0..2 { resend_with(ann, id, "p16 (20, 24)") }
    expect_stops(1, :size_s, tab, ann, id)
  })
}

// How the size stood when the editor opened it, which decides what buttons they had.
type Opening = to_review | failing | approved

test "a correction is stopped even if the buttons come back with other labels" {
  (opening, name, verb) = (each(Opening.all), each("S", "XS"), each("Approve", "Return"))
  play(() => {
    (ann, eve) = (joined("ann"), editor("eve"))
    id = sent(ann, if opening is :failing { "k15 (20, 24)" } else { "k16 (20, 24)" })
    if opening is :approved { approve(eve, id, [0]) }
    tab = eve.open_tab("/patterns/{id}/sizes/0")
    ann.send(Server.patterns.set_sent(id, false))
    wait(1m)
    var sizes = three_sizes()
    sizes[0].name = name
    set_sizes(ann, id, sizes)
    resend_with(ann, id, "p16 (20, 24)")

    tab.type("Note for the designer", "Noted.")
    tab.click("{verb} {name}")
    expect statuses_of(ann, id)[0].needs_editor() and is_warned(tab)
    tab.click("{verb} {name}")
    expect not statuses_of(ann, id)[0].needs_editor()
  })
}

test "a size that was renamed in view is still stopped after it's taken back and sent unchanged" {
  play(() => {
    (ann, eve) = (joined("ann"), editor("eve"))
    id = sent(ann, "k16 (20, 24)")
    tab = eve.open_tab("/patterns/{id}/sizes/0")
    var sizes = three_sizes()
    sizes[0].name = "XS"
    set_sizes(ann, id, sizes)
    wait(15s)
    resend_with(ann, id, "k16 (20, 24)")
    for status in [Status.waiting, Status.approved] {
      tab.click("Approve XS")
      expect statuses_of(ann, id)[0] == status
    }
  })
}

type Reopening = reload | links | back

test "an editor who has reopened the screen isn't stopped" {
  play(() => {
    (ann, eve) = (joined("ann"), editor("eve"))
    id = sent(ann, "k16 (20, 24)")
    tab = eve.open_tab("/patterns/{id}/sizes/0")
    resend_with(ann, id, "p16 (20, 24)")
    reopening = each(Reopening.all)
    if reopening is :reload { tab.reload() } else { tab.click("Size M: To review") }
    if reopening is :links { tab.click("Size S: To review") }
    if reopening is :back { tab.back() }
    wait(15s)
    expect_stops(0, :size_s, tab, ann, id)
  })
}

test "a size's screen says when its pattern isn't open, and stops nothing that it never showed" {
  play(() => {
    (ann, eve) = (joined("ann"), editor("eve"))
    id = sent(ann, "k16 (20, 24)")
    tab = eve.open_tab("/patterns/{id}/sizes/0")
    ann.send(Server.patterns.set_sent(id, false))
    wait(15s)
    expect tab.is_visible("There's no such pattern, or it isn't open to you.")
    expect not tab.has_text(css("body"), "k16") and not tab.title().contains("Hat")

    tab.reload()
    resend_with(ann, id, "p16 (20, 24)")
    expect_stops(0, :size_s, tab, ann, id)
  })
}

// ## The button that approves the waiting sizes

test "after a gap, the button is stopped once, just if its sizes have changed" {
  set_time_limit(5m)
  (gap, timing) = (each(Gap.all), each(Timing.all))
  play(() => {
    (tab, ann, id) = after_gap("?tab=history", "Comment", gap, timing)
    expect_stops(if timing is :not_at_all | :undone { 0 } else { 1 }, :all_sizes, tab, ann, id)
  })
}

test "the button is stopped by a change to a size that it would approve, whatever its label" {
  (was, approved, now, stops): (Str, List<Int>, Str, Int) = each(
    ("k16 (20, 24)", [], "p16 (20, 24)", 1),
    ("k16 (21, 24)", [], "p16 (20, 24)", 1),
    ("k16 (21, 24)", [], "k16 (20, 24)", 1),
    ("k16 (20, 24)", [], "p16 (21, 24)", 1),
    ("k16 (20, 24)", [0, 1, 2], "p16 (20, 24)", 1),
    ("k16 (21, 24)", [], "k16 (22, 24)", 0),
    ("k16 (20, 24)", [], "k16 (21, 24)", 0),
  )

  is_resent = each(false, true)
  play(() => {
    (ann, eve) = (joined("ann"), editor("eve"))
    id = sent(ann, was)
    approve(eve, id, approved)
    tab = eve.open_tab("/patterns/{id}")
    if is_resent { resend_with(ann, id, now) } else { _ = ann.send(rewriting(ann, id, 1, now)) }
    wait(15s)
    expect_stops(stops, :all_sizes, tab, ann, id)
  })
}

test "a return that the screen has shown doesn't stop the button" {
  play(() => {
    (ann, eve, fay) = (joined("ann"), editor("eve"), editor("fay"))
    id = sent(ann)
    tab = eve.open_tab("/patterns/{id}")
    fay.send(deciding(fay, id, 1, :returned, "Too tight."))
    wait(15s)
    expect_stops(0, :all_sizes, tab, ann, id)
  })
}

type Overtaker = correction | return_of_one | approval_of_all

test "a press that's overtaken on its way is stopped, and only once" {
  overtaker = each(Overtaker.all)
  play(() => {
    (ann, eve, fay) = (joined("ann"), editor("eve"), editor("fay"))
    id = sent(ann, "k16 (20, 24)")
    tab = eve.open_tab("/patterns/{id}")
    tab.set_network(:late_request(5s))
    tab.click("Approve 3 sizes")
    match overtaker {
      :correction => _ = ann.send(rewriting(ann, id, 1, "p16 (20, 24)"))
      :return_of_one => fay.send(deciding(fay, id, 1, :returned, "Too tight."))
      :approval_of_all => approve(fay, id)
    }

    before = sheet_of(ann, id)
    tab.set_network(:ok)
    wait(8s)
    expect sheet_of(ann, id) == before and is_warned(tab)
    if overtaker is not :approval_of_all { expect_stops(0, :all_sizes, tab, ann, id) }
  })
}

test "the button isn't stopped on a screen that has been reopened, or that first showed nothing" {
  is_away = each(false, true)
  play(() => {
    (ann, eve) = (joined("ann"), editor("eve"))
    id = sent(ann, "k16 (20, 24)")
    tab = eve.open_tab("/patterns/{id}")
    if is_away {
      ann.send(Server.patterns.set_sent(id, false))
      wait(15s)
      expect tab.is_visible("There's no such pattern, or it isn't open to you.")
      expect not tab.has_text(css("body"), "k16") and not tab.title().contains("Hat")
      tab.reload()
    }

    resend_with(ann, id, "p16 (20, 24)")
    if not is_away {
      for link in ["Size M: To review", "All sizes"] { tab.click(link) }
    }

    expect_stops(0, :all_sizes, tab, ann, id)
  })
}

// ## Where the two screens differ

test "a button that a correction brings is stopped on All sizes, and on a size's screen only after a press" {
  has_pressed = each(false, true)
  play(() => {
    (ann, eve, fay) = (joined("ann"), editor("eve"), editor("fay"))
    id = sent(ann, "Knit\nPurl")
    approve(eve, id)
    (own, all) = (eve.open_tab("/patterns/{id}/sizes/0"), fay.open_tab("/patterns/{id}"))
    if has_pressed {
      own.click("Return S")
      expect errors_in(own) == ["Tell the designer what to correct."]
    }

    cast_on(ann, id, [18, 20, 24])
    wait(15s)
    expect own.is_visible("Cast on 18") and all.is_visible("Cast on 18 (20, 24)")
    all.click("Approve 1 size")
    expect statuses_of(ann, id)[0] is :corrected and is_warned(all)
    if has_pressed {
      own.click("Approve S")
      expect statuses_of(ann, id)[0] is :corrected and is_warned(own)
    }

    own.click("Approve S")
    expect sheet_of(ann, id).stage is :ready and not is_warned(own)
  })
}

test "a change that's undone in view stops a press on a size's screen, and not on All sizes" {
  (screen, path, stops): (Screen, Str, Int) = each((:size_s, "/sizes/0", 1), (:all_sizes, "", 0))
  play(() => {
    (ann, eve) = (joined("ann"), editor("eve"))
    id = sent(ann, "Knit\nPurl")
    tab = eve.open_tab("/patterns/{id}{path}")
    for stitch in [Stitch.p, Stitch.k] { set_stitch(ann, id, stitch) }
    expect_stops(stops, screen, tab, ann, id)
  })
}

// ## Double presses

test "a double click on the button approves nothing that has changed, and leaves the warning" {
  is_resent = each(false, true)
  play(() => {
    (ann, eve) = (joined("ann"), editor("eve"))
    id = sent(ann, "Knit\nPurl")
    tab = eve.open_tab("/patterns/{id}")
    if is_resent { ann.send(Server.patterns.set_sent(id, false)) }
    wait(15s)
    cast_on(ann, id, [16, 22, 24])
    if is_resent { ann.send(Server.patterns.set_sent(id, true)) }
    wait(15s)

    tab.double_click("Approve 3 sizes")
    wait(5s)
    expect statuses_of(ann, id) == [:waiting, :waiting, :waiting]
    expect is_warned(tab)
    tab.click("Approve 3 sizes")
    expect sheet_of(ann, id).stage is :ready
  })
}

// The ways to press twice while meaning to press once.
type Doubling = click | tap | enter

fn press_twice(tab: BrowserTab, button: Str, doubling: Doubling) {
  if doubling is :click { return tab.double_click(button) }
  tab.focus(button)
  for _ in 0..2 {
    if doubling is :tap { tab.tap(button) } else { tab.press("enter") }
    wait(200ms)
  }
}

test "on every button that decides, a double press gets only as far as the warning" {
  set_time_limit(5m)
  (screen, button): (Str, Str) =
    each(("", "Approve 3 sizes"), ("/sizes/0", "Approve S"), ("/sizes/0", "Return S"))
  (doubling, is_resent) = (each(Doubling.all), each(false, true))
  play(() => {
    (ann, eve) = (joined("ann"), editor("eve"))
    id = sent(ann, "Knit\nPurl")
    tab = eve.open_tab("/patterns/{id}{screen}")
    if is_resent { resend_with(ann, id, "Purl") } else { set_stitch(ann, id, :p) }
    if button == "Return S" { tab.type("Note for the designer", "Too tight") }

    press_twice(tab, button, doubling)
    wait(5s)
    expect statuses_of(ann, id) == [:waiting, :waiting, :waiting]
    expect is_warned(tab)
    tab.click(button)
    expect statuses_of(ann, id)[0] == if button == "Return S" { Status.returned } else { :approved }
  })
}

// ## Slow and lost replies

test "a correction that comes before a return's reply stops the next decision once" {
  fault = each(NetworkMode.late_reply(3s), NetworkMode.lost_reply(1))
  is_corrected = each(true, false)
  play(() => {
    (ann, eve) = (joined("ann"), editor("eve"))
    id = sent(ann, "Knit\nPurl")
    tab = eve.open_tab("/patterns/{id}/sizes/0")
    tab.type("Note for the designer", "Too tight")
    tab.set_network(fault)
    tab.click("Return S")
    if is_corrected { _ = ann.send(rewriting(ann, id, 1, "Purl")) }
    wait(30s)

    if is_corrected {
      tab.click("Approve S")
      expect statuses_of(ann, id)[0] is :corrected and is_warned(tab)
    }

    tab.click("Approve S")
    expect statuses_of(ann, id)[0] is :approved
  })
}

// What the designer does while an editor's press is unanswered.
type Meanwhile = corrects | resends_corrected | corrects_another_size

test "whatever becomes of a press, a correction made meanwhile gets just one warning" {
  set_time_limit(5m)
  (button, note): (Str, Str) = each(("Approve S", ""), ("Return S", "Too tight"), ("Return S", ""))
  fault = each(
    NetworkMode.ok,
    :late_reply(1s),
    :late_reply(3s),
    :lost_reply(1),
    :late_request(3s),
    :lost_request(1),
  )

  meanwhile = each(Meanwhile.all)
  play(() => {
    (ann, eve) = (joined("ann"), editor("eve"))
    id = sent(ann, "k16 (20, 24)")
    tab = eve.open_tab("/patterns/{id}/sizes/0")
    tab.type("Note for the designer", note)
    tab.set_network(fault)
    tab.click(button)
    if meanwhile is :resends_corrected { ann.send(Server.patterns.set_sent(id, false)) }
    row: Str = if meanwhile is :corrects_another_size { "k16 (20, 25)" } else { "p16 (20, 24)" }
    _ = ann.send(rewriting(ann, id, 1, row))
    if meanwhile is :resends_corrected { ann.send(Server.patterns.set_sent(id, true)) }
    wait(1m)
    tab.set_network(:ok)
    wait(1m)

    // A press that the correction overtook has had the warning already.
    if meanwhile is not :corrects_another_size {
      if not is_warned(tab) { tab.click("Approve S") }
      expect statuses_of(ann, id)[0].needs_editor() and is_warned(tab)
    }

    tab.type("Note for the designer", "Still too tight")
    tab.click("Return S")
    expect sheet_of(ann, id).reviews.map(it => it.note) == ["Still too tight"]
  })
}

test "if no try of a press is ever answered, the editor is told that it was saved, and then warned" {
  play(() => {
    (ann, eve) = (joined("ann"), editor("eve"))
    id = sent(ann, "Knit\nPurl")
    tab = eve.open_tab("/patterns/{id}/sizes/0")
    tab.set_network(:lost_reply(test_server.every_time))
    tab.click("Approve S")
    _ = ann.send(rewriting(ann, id, 1, "Purl"))
    wait(1m)
    tab.set_network(:ok)
    tab.click("Approve S")
    expect statuses_of(ann, id)[0] is :corrected
    expect tab.has_text(css("body"), "Your earlier try was saved")
    tab.click("Approve S")
    expect statuses_of(ann, id)[0] is :corrected and is_warned(tab)
    tab.click("Approve S")
    expect statuses_of(ann, id)[0] is :approved
  })
}

test "a double click after a slow or lost reply gets only as far as the warning, on either screen" {
  (screen, button): (Str, Str) = each(("", "Approve 3 sizes"), ("/sizes/0", "Approve S"))
  fault = each(NetworkMode.late_reply(3s), NetworkMode.lost_reply(1))
  play(() => {
    (ann, eve) = (joined("ann"), editor("eve"))
    id = sent(ann, "Knit\nPurl")
    tab = eve.open_tab("/patterns/{id}{screen}")
    tab.set_network(fault)
    tab.click(button)
    set_stitch(ann, id, :p)
    tab.double_click(button)
    wait(5s)
    expect statuses_of(ann, id)[0] is :corrected and is_warned(tab)
    tab.click(button)
    expect statuses_of(ann, id)[0] is :approved
  })
}
