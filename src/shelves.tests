import test_tabs { css }
import server/scenarios { TestClient, anonymous, wait }
import ../share/samples { sample_panel }
import ./account { joined }
import ./main { play }
import ./panels
import ./server_helpers { clearing, finished, hosted, write }

with scenarios

fn titles(reader: TestClient, shelf: Shelf) -> List<Text> {
  reader.send(Server.shelves.list(shelf, none)).items.map(cover => Text(cover.heading.title))
}

test "a new server has no strips, and a visitor can't ask for them" with test_tabs {
  play(() => {
    expect joined("ann").open_tab("/").is_visible("No strip needs a writer just now.")
    expect anonymous().send(Server.shelves.list(:finished, none)) fails e and e.kind is :signed_out
  })
}

test "a strip changes shelves as it's finished, and as a panel is taken out" {
  play(() => {
    (ann, bo, cy) = (joined("ann"), joined("bo"), joined("cy"))
    id = finished(ann, bo, "First")
    cy.send(Server.panels.reserve(hosted(ann, title: "Second"), 1))
    expect titles(cy, :finished) == ["First"] and titles(cy, :unfinished) == ["Second"]
    expect titles(ann, :mine) == ["Second", "First"]
    expect titles(bo, :mine) == ["First"] and titles(cy, :mine) == ["Second"]

    bo.send(clearing(bo, id, 1))
    expect titles(cy, :finished).is_empty() and titles(cy, :unfinished) == ["Second", "First"]
  })
}

test "a cover shows a strip's ends, and counts the panels that can be claimed" with test_tabs {
  play(() => {
    (ann, bo, cy) = (joined("ann"), joined("bo"), joined("cy"))
    id = hosted(ann, length: 7)
    ann.send(Server.panels.reserve(id, 1))
    wait(31m)
    write(bo, id, 2, sample_panel(0, 1, 0))
    cy.send(Server.panels.reserve(id, 4))

    tab = bo.open_tab("/")
    expect tab.texts(css(".cover .badge")) == ["3 panels open"]
    expect tab.count(css(".pips .written")) == 3 and tab.count(css(".pips .claimed")) == 1
    expect tab.attribute(css(".drawing:last-child .set:last-child"), "aria-label")
      == "the quay: Owl (with the key)"
    tab.click("Finished")
    expect tab.is_visible("No strip has been finished yet.")
  })
}

test "a strip whose last panels are claimed isn't called finished" with test_tabs {
  play(() => {
    (ann, bo) = (joined("ann"), joined("bo"))
    _ = finished(ann, bo)
    id = hosted(ann, length: 4)
    ann.send(Server.panels.reserve(id, 1))
    bo.send(Server.panels.reserve(id, 2))
    expect ann.open_tab("/?shelf=mine").texts(css(".cover .badge")) == ["Being written", "Finished"]
  })
}

test "the first screen leads a writer back to their own claims" with test_tabs {
  play(() => {
    (ann, bo) = (joined("ann"), joined("bo"))
    id = hosted(ann)
    bo.send(Server.panels.reserve(id, 3))
    expect ann.open_tab("/").count(css(".own-claim")) == 0
    tab = bo.open_tab("/")
    tab.click("Keep writing panel 4 of The Key")
    expect tab.address() == "/strips/{id}/panels/4"
  })
}

test "the second page starts where the first one ends" with test_tabs {
  play(() => {
    ann = joined("ann")
    for number in 1..=14 { _ = hosted(ann, title: "No. {number}") }
    tab = ann.open_tab("/?shelf=mine")
    expect tab.texts(css(".cover h2")).last() == "No. 3"
    tab.click("Older strips")
    expect tab.texts(css(".cover h2")) == ["No. 2", "No. 1"]
  })
}
