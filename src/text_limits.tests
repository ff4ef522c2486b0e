// Lines, captions and names in the cast that reach their limits, or pass them.
import test_tabs { BrowserTab, css }
import server/scenarios { TestClient }
import ./account { joined }
import ./main { play }
import ./writing_screen { claim_by_page, hosted_cake, saved_panel }

with scenarios, test_tabs

fn gives_limit(tab: BrowserTab, limit: Int) -> Bool {
  tab.texts(css(".field-error")).any(it => it.ends_with("the limit is {limit}."))
}

fn first_line(reader: TestClient, id: Str) -> Text? {
  saved_panel(reader, id, 1).map(panel => Text(panel.words.lines[0].text))
}

test "a line takes 140 emoji, and a rewording with one more waits until it's removed" {
  play(() => {
    (id, bo, cakes) = (hosted_cake(joined("ann")), joined("bo"), "🎂".repeat(140))
    tab = claim_by_page(bo, id, 2)
    tab.paste("Line 1", cakes)
    tab.click("Hand it in")
    expect first_line(bo, id) == cakes

    tab.click("Reword panel 2")
    tab.type("Line 1", "{cakes}🍰")
    expect tab.value("Line 1") == "{cakes}🍰"
    expect tab.is_visible("That's 141 characters, and the limit is 140.")
      and tab.is_disabled("Save")
    tab.press("enter")
    expect first_line(bo, id) == cakes

    shorter: Text = "{"🎂".repeat(139)}🍰"
    tab.type("Line 1", shorter)
    expect not gives_limit(tab, 140)
    tab.click("Save")
    expect first_line(bo, id) == shorter
  })
}

test "a caption that's too long stays whole, and can be handed in once it's shortened" {
  play(() => {
    (id, bo, text) = (hosted_cake(joined("ann")), joined("bo"), "abcdefghi ".repeat(16))
    tab = claim_by_page(bo, id, 2)
    tab.paste("Caption", text)
    expect tab.value("Caption") == text
    expect gives_limit(tab, 140) and tab.is_disabled("Hand it in")
    expect tab.texts(css("#verdict")) == ["Keep the caption and each line to 140 characters."]
    for _ in 0..20 { tab.press("backspace") }
    tab.click("Hand it in")
    expect saved_panel(bo, id, 1)?.words.caption == text[..140]
  })
}

test "a character's name that's too long stays whole, and the strip doesn't start" {
  play(() => {
    tab = joined("ann").open_tab("/host")
    tab.click("Start from an idea")
    tab.click("The Cake That Went to Sea")
    tab.type("Character 1", "")
    tab.paste("Character 1", "Professor Higginbottom")
    expect tab.value("Character 1") == "Professor Higginbottom"
    expect gives_limit(tab, 20) and tab.is_disabled("Start the strip")
    expect tab.texts(css("#verdict")) == ["Keep each name to 20 characters."]
    tab.press("enter")
    expect tab.address() == "/host"
  })
}
