import test_tabs { css }
import server/scenarios
import ./helpers/users { joined }
import ./main { play }

test "the sample has one mistake, and adds up once that's corrected" with scenarios, test_tabs {
  play(() => {
    tab = joined("ann").open_tab("/")
    tab.click("Try a sample")
    expect tab.texts(css(".failures span"))
      == ["Size M. Row 8 uses 84 stitches, but row 7 leaves 91."]
    tab.click("Correct size M")
    tab.type("Size M, repeat 1", "13")
    tab.click("Save the row")
    expect tab.count(css(".failures")) == 0
  })
}
