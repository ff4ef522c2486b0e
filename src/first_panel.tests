// The example in README.md, step by step.
import test_tabs { css, open_tab }
import server/scenarios
import ./account { join_by_form }
import ./main { play }

with scenarios, test_tabs

test "a newcomer joins, hosts a strip and hands in its second panel" {
  play(() => {
    tab = open_tab("/")
    join_by_form(tab, "Ann")
    for press in ["Host a strip", "Start from an idea", "The Cake That Went to Sea"] {
      tab.click(press)
    }

    tab.click("Start the strip")
    expect tab.texts(css("#progress")) == ["Hosted by Ann · 2 of 8 panels written"]
    expect tab.is_visible("Still unexplained") and tab.count(css("#unexplained li")) == 4

    tab.click("Claim panel 2")
    tab.click("the cake: Mrs. Pike")
    refusal = "It doesn't fit: 3 things would have to change between panels 1 and 2"
    expect tab.has_text(css("#verdict"), refusal)
    tab.click("Make it fit")
    tab.click("Juniper: the harbor")
    tab.type("Line 1", "I know a shortcut!")
    expect tab.texts(css("#verdict")) == ["It fits. The strip can still be finished."]

    tab.click("Hand it in")
    expect tab.texts(css("#progress")) == ["Hosted by Ann · 3 of 8 panels written"]
    expect tab.texts(css("#panel-2 .writer")) == ["by Ann"]
    expect tab.texts(css("#panel-2 .balloon")) == ["Juniper says: I know a shortcut!"]
    expect tab.attribute(css("#panel-2 .set:last-child"), "aria-label")
      == "the harbor: Juniper (with the cake), Mrs. Pike (with the umbrella)"
    expect tab.texts(css("#unexplained li")) == [
      "Mrs. Pike gets the cake from Juniper",
      "Juniper gets the umbrella from Mrs. Pike",
      "Bolt goes from the bakery to the harbor",
    ]
  })
}
