// Lines, captions and names in the cast that reach their limits, or pass them.
import test_tabs { BrowserTab, css }
import server/scenarios { TestClient, wait }
import ../share/samples { sample_panel }
import ./account { joined }
import ./main { play }
import ./notes
import ./page_helpers { claim_by_page, hosted_cake, open_idea, strip_id }
import ./server_helpers { hosted, outline, saved_panel, write }
import ./strips

with scenarios, test_tabs

fn gives_limit(tab: BrowserTab, limit: Int) -> Bool {
  tab.texts(css(".field-error")).any(it => it.starts_with("The limit is {limit} characters."))
}

fn first_line(reader: TestClient, id: Str) -> Text? {
  saved_panel(reader, id, 1).map(panel => Text(panel.words.lines[0].text))
}

test "a line takes 140 emoji, and a rewording with one more waits until it's removed" {
  play(() => {
    (id, bo, cakes) = (hosted_cake(joined("ann")), joined("bo"), "🎂".repeat(140))
    tab = claim_by_page(bo, id, 2)
    tab.paste("Line 1", cakes)
    tab.click("Hand it in")
    expect first_line(bo, id) == cakes

    tab.click("Reword panel 2")
    tab.type("Line 1", "{cakes}🍰")
    expect tab.value("Line 1") == "{cakes}🍰"
    expect tab.is_visible("The limit is 140 characters. That's 141.") and tab.is_disabled("Save")
    tab.press("enter")
    expect first_line(bo, id) == cakes

    shorter: Text = "{"🎂".repeat(139)}🍰"
    tab.type("Line 1", shorter)
    expect not gives_limit(tab, 140)
    tab.click("Save")
    expect first_line(bo, id) == shorter
  })
}

test "a caption that's too long stays whole, and can be handed in once it's shortened" {
  play(() => {
    (id, bo, text) = (hosted_cake(joined("ann")), joined("bo"), "abcdefghi ".repeat(16))
    tab = claim_by_page(bo, id, 2)
    tab.paste("Caption", text)
    expect tab.value("Caption") == text
    expect gives_limit(tab, 140) and tab.is_disabled("Hand it in")
    expect tab.texts(css("#verdict")) == ["Keep the caption and each line to 140 characters."]
    for _ in 0..20 { tab.press("backspace") }
    tab.click("Hand it in")
    expect saved_panel(bo, id, 1)?.words.caption == text[..140]
  })
}

test "a character's name that's too long stays whole, and the strip doesn't start" {
  play(() => {
    tab = open_idea(joined("ann"), "The Cake That Went to Sea")
    tab.type("Character 1", "")
    tab.paste("Character 1", "Professor Higginbottom")
    expect tab.value("Character 1") == "Professor Higginbottom"
    expect gives_limit(tab, 20) and tab.is_disabled("Start the strip")
    expect tab.texts(css("#verdict")) == ["Keep each name to 20 characters."]
    tab.press("enter")
    expect tab.address() == "/host"
  })
}

table Form | button: Str {
  editor   | "Hand it in"
  reword   | "Save"
  hosting  | "Start the strip"
}

// Opens the form with a line in each of its panels, so that it could be saved as it is.
fn opened(writer: TestClient, form: Form) -> BrowserTab {
  if form is :hosting { return open_idea(writer, "One Last Gig") }
  id = hosted(writer)
  if form is :editor {
    tab = claim_by_page(writer, id, 2)
    tab.type("Line 1", "Well?")
    return tab
  }

  write(writer, id, 1, sample_panel(0, 1, 0))
  tab = writer.open_tab("/strips/{id}")
  tab.click("Reword panel 2")
  tab
}

fn enter(tab: BrowserTab, field: Str, text: Str) {
  tab.type(field, "")
  tab.paste(field, text)
}

const limited_fields: List<(Form, Text, Int)> = [
  (:editor, "[aria-label=Caption]", 140),
  (:editor, "[aria-label='Line 1']", 140),
  (:reword, "[aria-label=Caption]", 140),
  (:reword, "[aria-label='Line 1']", 140),
  (:hosting, "[aria-label='Character 2']", 20),
  (:hosting, "[aria-label='Place 1']", 20),
  (:hosting, "[aria-label='Object 1']", 20),
  (:hosting, "#opening [aria-label=Caption]", 140),
  (:hosting, "#ending [aria-label='Line 1']", 140),
]

// The last takes one place on the screen, and is two characters.
const letters: List<Text> = ["w", "é", "語", "🎂", "e\u{301}"]

test "each field keeps all that it's given, which is saved whole or refused with the limit" {
  set_time_limit(3m)
  play(() => {
    (form, selector, limit) = limited_fields[each(0..limited_fields.size)]
    (writer, field) = (joined("ann"), css(selector))
    tab = opened(writer, form)
    var full = ""
    for letter in letters {
      full = letter.repeat(limit / letter.char_count())
      for extra in ["!", full.repeat(9), ""] {
        enter(tab, field, "{full}{extra}")
        expect tab.value(field) == "{full}{extra}" and tab.is_focused(field)
        expect gives_limit(tab, limit) == (extra != "")
        expect tab.is_disabled(form.button) == (extra != "")
      }
    }

    tab.click(form.button)
    expect writer.post_call(Server.strips.get(strip_id(tab))).contains("\"{full}\"")
  })
}

test "a draft that's too long lasts through a reload, and through each change to the cast" {
  set_time_limit(3m)
  play(() => {
    (form, selector, limit) = limited_fields[each(0, 1, 4, 5, 6, 7, 8)]
    (tab, field, text) = (opened(joined("ann"), form), css(selector), "w".repeat(limit + 1))
    enter(tab, field, text)
    wait(2s)
    tab.reload()
    if form is :hosting {
      for (part, last) in [("character", 3), ("place", 3), ("object", 2)] {
        tab.click("Another {part}")
        expect tab.is_visible("Remove {part} {last}")
        wait(1s)
        tab.click("Remove {part} {last}")
        expect not tab.is_visible("Remove {part} {last}")
        wait(1s)
      }
    }

    expect tab.value(field) == text and gives_limit(tab, limit)
  })
}

test "a paste that's too long has its line breaks turned into spaces too" {
  play(() => {
    tab = opened(joined("bo"), :editor)
    tab.paste("Caption", "abcdefghi\n".repeat(16))
    expect tab.value("Caption") == "abcdefghi ".repeat(16) and gives_limit(tab, 140)
  })
}

test "a writer who is cutting a line down keeps their claim, and sees the rest of the panel" {
  set_time_limit(120s)
  play(() => {
    (ann, bo) = (joined("ann"), joined("bo"))
    id = hosted(ann)
    tab = claim_by_page(bo, id, 2)
    tab.type("Caption", "Later.")
    tab.paste("Line 1", "w".repeat(200))
    expect tab.texts(css("#preview .caption")) == ["Later."]
    expect tab.texts(css("#preview .balloon")) == ["Fox says: {"w".repeat(139)}…"]
    wait(25m)
    tab.press("backspace")
    wait(10m)
    expect outline(ann, id)[1] == "held by bo"
  })
}

test "a title, a premise or a note that's too long stays whole, and is refused with its limit" {
  play(() => {
    ann = joined("ann")
    tab = open_idea(ann, "The Cake That Went to Sea")
    (title, premise, note) = ("t".repeat(60), "p".repeat(240), "n".repeat(501))
    tab.type("Title", "{title}t")
    tab.click("Start the strip")
    expect tab.value("Title") == "{title}t" and tab.address() == "/host"
    expect tab.is_visible("Give it a title of up to 60 characters.")

    tab.type("Title", title)
    tab.type("Premise", "{premise}p")
    tab.click("Start the strip")
    expect tab.value("Premise") == "{premise}p" and tab.address() == "/host"
    expect tab.is_visible("Keep the premise to 240 characters.")

    tab.type("Premise", premise)
    tab.click("Start the strip")
    expect tab.texts(css("h1")) == [title] and tab.texts(css(".premise")) == [premise]

    tab.type("Note", note)
    tab.click("Post")
    expect tab.value("Note") == note and tab.is_visible("Write a note of up to 500 characters.")
    expect tab.is_visible("There are no notes here.")
    expect ann.send(Server.notes.list(strip_id(tab), none)).notes.is_empty()
  })
}

test "a host is told of a long name, then of long words, and then of any other problem" {
  play(() => {
    tab = open_idea(joined("ann"), "The Cake That Went to Sea")
    caption = css("#opening [aria-label=Caption]")
    tab.type("Place 1", "p".repeat(21))
    tab.type(caption, "c".repeat(141))
    tab.type("Character 2", "juniper")
    expect tab.texts(css("#verdict")) == ["Keep each name to 20 characters."]
    tab.type("Place 1", "p".repeat(20))
    expect tab.texts(css("#verdict")) == ["Keep the caption and each line to 140 characters."]
    tab.type(caption, "")
    expect tab.texts(css("#verdict")) == ["Two characters are called “juniper”."]
  })
}

test "a writer is told that a panel doesn't fit, and only then that its line is too long" {
  play(() => {
    (tab, line) = (claim_by_page(joined("bo"), hosted_cake(joined("ann")), 2), "w".repeat(141))
    tab.click("the umbrella: Juniper")
    tab.paste("Line 1", line)
    expect tab.texts(css("#verdict")) is [verdict]
      and verdict.starts_with("It doesn't fit: 3 things")
    expect tab.is_visible("The limit is 140 characters. That's 141.")

    tab.click("Make it fit")
    expect tab.value("Line 1") == line and tab.is_disabled("Hand it in")
    expect tab.texts(css("#verdict")) == ["Keep the caption and each line to 140 characters."]
    tab.press_in("Line 1", "backspace")
    expect tab.value("Line 1") == line[..140] and tab.is_enabled("Hand it in")
  })
}
