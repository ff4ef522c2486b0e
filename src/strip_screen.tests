// The screen that shows one strip, in a tab for each person.
import test_tabs { css, open_tab }
import server/scenarios { becomes_true, wait }
import ../share/samples { at_the_bakery, sample_panel, saying }
import ./account { join_by_form, joined }
import ./main { play }
import ./page_helpers { claim_by_page, clear_by_page, hosted_cake, script_of, soon_says }
import ./panels
import ./server_helpers { hosted, outline, reword, saved_panel, write }

with scenarios, test_tabs

test "a panel is drawn with who is where, what they hold and what they say" {
  play(() => {
    ann = joined("ann")
    tab = ann.open_tab("/strips/{hosted(ann)}")
    expect tab.texts(css("#panel-1 .place")) == ["the den", "the wood"]
    expect tab.texts(css("#panel-6 .place")) == ["the wood", "the quay"]
    expect tab.attribute(css("#panel-1 .set:first-child .player .token"), "title") == "the key"
    expect tab.attribute(css("#panel-6 .set:last-child"), "aria-label")
      == "the quay: Owl (with the key)"
    expect tab.count(css("#panel-6 .token")) == 1
    expect tab.texts(css("#panel-6 .balloon")) == ["Fox says: Come back!"]
  })
}

test "what's unexplained is listed for each gap, and follows the other writers" {
  play(() => {
    (ann, bo) = (joined("ann"), joined("bo"))
    id = hosted(ann)
    tab = ann.open_tab("/strips/{id}")
    expect tab.texts(css("#progress")) == ["Hosted by ann · 2 of 6 panels written"]
    expect tab.texts(css(".gap .badge")) == ["Room for 2 more"]
    expect tab.texts(css(".gap li")) == [
      "Fox goes from the den to the wood",
      "Owl goes from the wood to the quay",
      "Owl gets the key from Fox",
    ]

    // Fox takes a detour to the quay.
    write(bo, id, 2, sample_panel(2, 1, 0))
    expect becomes_true(3s, () => tab.texts(css(".gap h3")) == ["Panels 1 to 3", "Panels 3 to 6"])
    expect tab.texts(css(".gap .badge")) == ["Room for 1 more", "No room to spare"]
    expect tab.texts(css(".gap li")) == [
      "Fox goes from the den to the quay",
      "Fox goes from the quay to the wood",
      "Owl goes from the wood to the quay",
      "Owl gets the key from Fox",
    ]
    expect tab.texts(css(".writer")).filter(it => it != "") == ["by ann", "by bo", "by ann"]
  })
}

test "of two writers who both see a panel as open, the second is told that it's claimed" {
  play(() => {
    (ann, bo) = (joined("ann"), joined("bo"))
    id = hosted(ann)
    (first, second) = (ann.open_tab("/strips/{id}"), bo.open_tab("/strips/{id}"))
    second.set_network(:late_request(2s))
    second.click("Claim panel 3")
    first.click("Claim panel 3")
    expect becomes_true(5s, () => second.is_visible("Another writer has claimed panel 3."))
    expect second.is_visible("ann is writing this") and not second.is_visible("Free panel 3")
  })
}

test "a panel opens up again when its claim runs out" {
  play(() => {
    (ann, bo) = (joined("ann"), joined("bo"))
    id = hosted(ann)
    ann.send(Server.panels.reserve(id, 1))
    wait(29m + 50s)
    tab = bo.open_tab("/strips/{id}")
    expect not tab.is_visible("Claim panel 2")
    expect becomes_true(15s, () => tab.is_visible("Claim panel 2"))
  })
}

test "a writer gives a claim back, and the host frees one and takes out a panel" {
  play(() => {
    (ann, bo, cy) = (joined("ann"), joined("bo"), joined("cy"))
    id = hosted(ann)
    write(bo, id, 1, sample_panel(0, 1, 0))
    bo.send(Server.panels.reserve(id, 2))
    cy.send(Server.panels.reserve(id, 3))
    writer = cy.open_tab("/strips/{id}")
    expect not writer.is_visible("Take out panel 2") and not writer.is_visible("Claim panel 5")
    clear_by_page(writer, "Give back", 4)
    expect writer.is_visible("Claim panel 5")

    host = ann.open_tab("/strips/{id}")
    clear_by_page(host, "Free", 3)
    clear_by_page(host, "Take out", 2)
    expect outline(ann, id) == ["by ann", "open", "open", "open", "open", "by ann"]
  })
}

test "a writer rewords their own panel, and is offered no other" {
  play(() => {
    (id, bo) = (hosted(joined("ann")), joined("bo"))
    write(bo, id, 1, sample_panel(0, 1, 0, "Teh key!"))
    tab = bo.open_tab("/strips/{id}")
    expect not tab.is_visible("Reword panel 1") and not tab.is_visible("Manage the strip")
    tab.click("Reword panel 2")
    tab.type("Line 1", "The key!")
    tab.click("Save")
    expect tab.texts(css("#panel-2 .balloon")) == ["Fox says: The key!"]
  })
}

test "the host rewords the opening to nothing, and it still counts as written" {
  play(() => {
    ann = joined("ann")
    id = hosted_cake(ann)
    tab = ann.open_tab("/strips/{id}")
    for press in ["Reword panel 1", "Remove line 1", "Save"] { tab.click(press) }
    expect tab.count(css("#panel-1 .balloon")) == 0
    expect tab.texts(css("#progress")) == ["Hosted by ann · 2 of 8 panels written"]
    expect script_of(ann, id).split_text("\n\n").list()[1].lines() == [
      "PANEL 1 (by ann)",
      "[the bakery: Juniper (with the cake), Bolt]",
      "[the harbor: Mrs. Pike (with the umbrella)]",
    ]
  })
}

test "the host retitles a strip and then deletes it, and a writer who had it open is told" {
  play(() => {
    (ann, bo) = (joined("ann"), joined("bo"))
    id = hosted(ann)
    (host, writer) = (ann.open_tab("/strips/{id}"), bo.open_tab("/strips/{id}"))
    host.click("Manage the strip")
    host.click("Edit title and premise")
    host.type("Title", "Locked Out")
    host.click("Save")
    expect becomes_true(3s, () => writer.texts(css("h1")) == ["Locked Out"])

    host.click("Manage the strip")
    host.click("Delete the strip")
    expect host.is_visible("All 2 of its panels will be lost, for everyone.")
    host.click("Delete")
    expect host.address() == "/" and host.is_visible("No strip needs a writer just now.")
    expect becomes_true(5s, () => writer.has_text(css("body"), "It may have been deleted."))
  })
}

test "a new claim doesn't stop a strip from being deleted, but new words do" {
  play(() => {
    (ann, bo, is_reworded) = (joined("ann"), joined("bo"), each(false, true))
    id = hosted_cake(ann)
    write(bo, id, 1, saying("Shortcut!", at_the_bakery))
    host = ann.open_tab("/strips/{id}")
    editor = claim_by_page(bo, id, 3)
    expect soon_says(host, "bo is writing this")
    for press in ["Manage the strip", "Delete the strip"] { host.click(press) }
    expect host.is_visible("All 3 of its panels will be lost, for everyone.")
    if is_reworded {
      reword(bo, id, 1, "Long way!")
      wait(each(0s, 5s))
    }

    host.click("Delete")
    if is_reworded {
      expect soon_says(host, "has changed since you") and host.address() == "/strips/{id}"
      expect host.texts(css("#panel-2 .balloon")) == ["Juniper says: Long way!"]
      expect saved_panel(ann, id, 1) == saying("Long way!", at_the_bakery)
    } else {
      expect host.address() == "/"
      expect soon_says(editor, "There's no such strip. It may have been deleted.")
    }
  })
}

test "a visitor who follows a link to a strip joins, and is then shown it" {
  play(() => {
    tab = open_tab("/strips/{hosted(joined("ann"))}")
    expect not tab.is_visible("The Key")
    join_by_form(tab, "bo")
    expect tab.is_visible("The Key") and tab.is_visible("Claim panel 2")
  })
}
