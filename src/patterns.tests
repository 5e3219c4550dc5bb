import test_tabs { css }
import server/scenarios
import ./account { joined }
import ./main { play }

test "a designer starts a pattern, and nobody else sees it" with scenarios, test_tabs {
  play(() => {
    tab = joined("ann").open_tab("/")
    tab.type("Title", "Fen Hat")
    tab.type("Size", "M")
    tab.type("Cast on", "80")
    tab.click("Start the pattern")
    expect tab.texts(css("li")) == ["Fen Hat"]
    expect joined("bo").send(Server.patterns.titles()).is_empty()
  })
}
