// "Put it back" on the strip's page, in a tab for each person.
import test_tabs { BrowserTab, css }
import server/scenarios { TestClient, becomes_true, kill, start, wait }
import ../share/samples { at_the_bakery, fox_has_it, sample_panel, saying }
import ../share/scene { Scene }
import ./account { joined, signed_in }
import ./main { play }
import ./page_helpers { clear_by_page, hosted_cake, script_of, soon_says }
import ./panels
import ./people
import ./people { invited }
import ./server_helpers { clearing, hosted, hosted_between, outline, putting_back, take_out, write }
import ./shelves
import ./strips

with scenarios, test_tabs

const offer = "Put it back as panel 2"
const juniper_at_the_harbor = Scene { ..at_the_bakery, places: [2, 0, 2] }

// Ann hosts the cake's strip, and Bo writes panel 2. Returns its id.
fn cake_with_shortcut(ann: TestClient, bo: TestClient) -> Text {
  id = hosted_cake(ann)
  write(bo, id, 1, saying("Shortcut!", juniper_at_the_harbor))
  id
}

fn is_offered(tab: BrowserTab) -> Bool { tab.has_text(css("main"), "Put it back") }

test "the host takes out a panel and puts it back, and every open page follows" {
  play(() => {
    (ann, bo, cy) = (joined("ann"), joined("bo"), joined("cy"))
    id = cake_with_shortcut(ann, bo)
    tabs = [ann, bo, cy].map(person => person.open_tab("/strips/{id}"))
    tabs[0].click("Take out panel 2")
    expect tabs[0].has_text(css("dialog"), "It can be put back")
    expect not tabs[0].has_text(css("dialog"), "lost")
    tabs[0].click(css("dialog button", text: "Take out"))
    for tab in tabs {
      expect soon_says(tab, "2 of 8 panels written") and not tab.has_text(css("body"), "Shortcut!")
      expect tab.texts(css(".gap h3")) == ["Panels 1 to 8"] and tab.count(css(".gap li")) == 4
    }

    expect tabs.map(tab => is_offered(tab)) == [true, false, false]
    tabs[0].click(offer)
    for tab in tabs {
      expect soon_says(tab, "3 of 8 panels written") and not is_offered(tab)
      expect tab.texts(css("#panel-2 .writer")) == ["by bo"]
      expect tab.texts(css("#panel-2 .balloon")) == ["Juniper says: Shortcut!"]
      expect tab.texts(css(".gap h3")) == ["Panels 2 to 8"]
      expect tab.count(css(".gap li")) == 3
    }

    expect tabs.map(tab => tab.is_visible("Reword panel 2")) == [false, true, false]
  })
}

test "a writer withdraws their panel, and puts it back after a restart while holding another" {
  play(() => {
    (ann, bo, cy) = (joined("ann"), joined("bo"), joined("cy"))
    id = cake_with_shortcut(ann, bo)
    ann.send(take_out(ann, id, 1))
    tab = bo.open_tab("/strips/{id}")
    tab.click("Reword panel 2")
    tab.type("Line 1", "A shortcut!")
    tab.click("Save")
    clear_by_page(tab, "Take out", 2)
    for other in [ann, cy, signed_in("admin")] {
      refusal = other.post_call(putting_back(bo, id, 1))
      expect refusal.status() == 403 and not refusal.contains("hortcut")
      expect not other.post_call(Server.strips.get(id)).contains("hortcut")
      text = script_of(other, id)
      expect text.contains("PANEL 2 (not written yet)") and text.lines()[1] == "Written by ann"
    }

    kill()
    start([])
    bo.send(Server.panels.reserve(id, 4))
    tab.reload()
    tab.click(offer)
    expect tab.texts(css("#panel-2 .balloon")) == ["Juniper says: A shortcut!"]
    expect outline(bo, id)[1] == "by bo" and outline(bo, id)[4] == "held by bo"
  })
}

test "the offer goes while another writer holds the place, and then comes back" {
  play(() => {
    (ann, bo, cy) = (joined("ann"), joined("bo"), joined("cy"))
    id = cake_with_shortcut(ann, bo)
    tab = ann.open_tab("/strips/{id}")
    clear_by_page(tab, "Take out", 2)
    older = ann.open_tab("/strips/{id}")
    older.set_network(:late_request(2s))
    older.click(offer)
    cy.send(Server.panels.reserve(id, 1))
    expect soon_says(older, "Panel 2 can't be put back while it's claimed.")
    expect not is_offered(tab) and outline(ann, id)[1] == "held by cy"
    older.close()

    cy.send(clearing(cy, id, 1))
    expect soon_says(tab, "Put it back")
    cy.send(Server.panels.reserve(id, 1))
    wait(29m)
    expect not is_offered(tab)
    wait(2m)
    tab.click(offer)
    expect tab.texts(css("#panel-2 .writer")) == ["by bo"]
    expect cy.send(Server.panels.hand_in(id, 1, saying("Late.", at_the_bakery))) fails e
      and e.message == "Panel 2 has already been written."
  })
}

test "a place keeps only the last panel that was taken out of it" {
  play(() => {
    (ann, bo, cy) = (joined("ann"), joined("bo"), joined("cy"))
    id = cake_with_shortcut(ann, bo)
    tabs = [ann, bo, copy cy].map(person => person.open_tab("/strips/{id}"))
    clear_by_page(tabs[0], "Take out", 2)
    write(cy, id, 1, saying("Not yet.", at_the_bakery))
    for tab in tabs { expect soon_says(tab, "Not yet.") and not is_offered(tab) }

    clear_by_page(tabs[2], "Take out", 2)
    for tab in tabs { expect soon_says(tab, "2 of 8 panels written") }
    expect tabs.map(tab => is_offered(tab)) == [false, false, true]
    tabs[2].click(offer)
    expect tabs[2].texts(css("#panel-2 .writer")) == ["by cy"]
    expect tabs[2].texts(css("#panel-2 .balloon")) == ["Juniper says: Not yet."]
  })
}

fn shelf_sizes(reader: TestClient) -> List<Int> {
  [shelves.Shelf.unfinished, :finished].map(
    shelf => reader.send(Server.shelves.list(shelf, none)).items.size
  )
}

test "a panel that's put back from two tabs at once finishes its strip again" {
  play(() => {
    (ann, bo) = (joined("ann"), joined("bo"))
    id = hosted_between(ann, fox_has_it, fox_has_it, 3)
    write(bo, id, 1, saying("Still mine.", fox_has_it))
    at_first = script_of(ann, id)
    _ = take_out(ann, id, 1)
    expect shelf_sizes(bo) == [1, 0]

    tabs = [ann.open_tab("/strips/{id}"), ann.open_tab("/strips/{id}")]
    for tab in tabs {
      tab.set_network(:late_request(2s))
      tab.click(offer)
    }

    for tab in tabs { expect soon_says(tab, "The end!") }
    expect becomes_true(5s, () => {
      tabs.count(tab => tab.has_text(css("body"), "It may be back already")) == 1
    })

    expect shelf_sizes(bo) == [0, 1] and script_of(ann, id) == at_first
  })
}

test "staff who lose their role can put back their own panel, but not another's" {
  play(() => {
    (id, (di, di_id)) = (hosted(joined("ann")), invited("di", :staff))
    write(joined("bo"), id, 1, sample_panel(0, 1, 0, "Shortcut!"))
    write(di, id, 2, sample_panel(0, 1, 0))
    (of_bo, _) = (take_out(di, id, 1), take_out(di, id, 2))
    signed_in("admin").send(Server.people.set_role(di_id, :member))

    tab = di.open_tab("/strips/{id}")
    expect not tab.is_visible(offer) and not di.post_call(Server.strips.get(id)).contains("hortcut")
    expect di.send(of_bo) fails e
      and e.message == "You can no longer take out that panel, so you can't put it back."
    tab.click("Put it back as panel 3")
    expect outline(di, id)[1..3] == ["open", "by di"]
  })
}

test "the offer returns when their own claim on the place runs out" {
  play(() => {
    bo = joined("bo")
    id = hosted(bo)
    write(bo, id, 1, sample_panel(0, 1, 0))
    _ = take_out(bo, id, 1)
    bo.send(Server.panels.reserve(id, 1))
    wait(29m + 50s)
    tab = bo.open_tab("/strips/{id}")
    expect not is_offered(tab)
    wait(15s)
    tab.click(offer)
    expect outline(bo, id)[1] == "by bo"
  })
}

test "a panel that no longer fits is told why, and is still offered" {
  play(() => {
    (bo, cy) = (joined("bo"), joined("cy"))
    id = hosted(bo, length: 4)
    write(bo, id, 1, sample_panel(1, 1, 0))
    tab = bo.open_tab("/strips/{id}")
    clear_by_page(tab, "Take out", 2)
    write(cy, id, 2, sample_panel(0, 2, 1))
    tab.click(offer)
    expect soon_says(tab, "3 things would have to change between panels 2 and 3")
    expect is_offered(tab) and outline(bo, id)[1] == "open"
  })
}
