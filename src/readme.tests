// Follows "Trying it" in README.md, so change the two together.
import test_tabs { css, open_tab }
import server/scenarios
import ./helpers/screens { paste }
import ./helpers/users { join_by_form, sign_in_by_form }
import ./main { play }

const rows: Str = """
  [k2, p2] to end
  [k2, k2tog] 4 (5, 5) times
  Knit. 12 (15, 18) sts
  """

test "a newcomer takes a hat from its first row to its approval" with scenarios, test_tabs {
  play(() => {
    tab = open_tab("/")
    join_by_form(tab, "ann")
    tab.click("New pattern")
    tab.type("Title", "Hat")
    for i, count in [16, 20, 24] { tab.type("Cast-on for size {i + 1}", "{count}") }
    tab.click("Start the pattern")

    paste(tab, rows)
    expect tab.texts(css(".failures span"))
      == ["Size L. Row 2 uses 20 stitches, but row 1 leaves 24."]
    tab.click(css("button", text: "Correct it"))
    tab.type("Size L, repeat 1", "6")
    for label in ["Save the row", "Send to the editors", "Sign out"] { tab.click(label) }

    sign_in_by_form(tab, "admin", "a-password")
    for label in ["Hat", "Approve 3 sizes"] { tab.click(label) }
    expect tab.texts(css(".pattern-header .badge")) == ["Ready"]
  })
}
