import calls { Seen }
import test_tabs { css }
import server/scenarios { becomes_true }
import ./account { joined }
import ./main { play }
import ./server_helpers { hosted }
import ./strips

with scenarios

test "a note shows in its own strip's room, for everyone who has that open" with test_tabs {
  play(() => {
    (ann, bo) = (joined("ann"), joined("bo"))
    (id, other_id) = (hosted(ann), hosted(ann))
    ann.send(Server.notes.add(other_id, "Elsewhere."))
    ann.send(Server.notes.add(id, "Go wild."))
    (host, writer) = (ann.open_tab("/strips/{id}"), bo.open_tab("/strips/{id}"))
    writer.type("Note", "Owl did it.")
    writer.click("Post")
    expect becomes_true(3s, () => host.texts(css("#room li p")) == ["Owl did it.", "Go wild."])
    expect host.has_text(css("#room li:first-child small"), "bo, ")

    expect writer.count(css("#room li button")) == 1
    writer.click("Remove “Owl did it.”")
    writer.click("Remove")
    expect writer.texts(css("#room li p")) == ["Go wild."]
  })
}

test "the host can remove a note, but another writer can't" {
  play(() => {
    (ann, bo, cy) = (joined("ann"), joined("bo"), joined("cy"))
    id = hosted(ann)
    bo.send(Server.notes.add(id, "Spam."))
    removing = Server.notes.remove(id, bo.send(Server.notes.list(id, none)).notes[0].id)
    expect cy.send(removing) fails e and e.kind is :forbidden
    ann.send(removing)
    expect bo.send(Server.notes.list(id, none)).notes.is_empty()
  })
}

test "older notes are on later pages" with test_tabs {
  play(() => {
    ann = joined("ann")
    id = hosted(ann)
    for number in 1..=22 { ann.send(Server.notes.add(id, "{number}")) }
    tab = ann.open_tab("/strips/{id}")
    tab.click("Older notes")
    expect tab.texts(css("#room li p")) == ["2", "1"]
  })
}

test "a strip's notes go with it, and it then takes no more" {
  play(() => {
    (ann, bo) = (joined("ann"), joined("bo"))
    id = hosted(ann)
    bo.send(Server.notes.add(id, "Nice."))
    ann.send(Server.strips.delete(Seen.of(ann.send(Server.strips.get(id)).loss)))
    expect bo.send(Server.notes.add(id, "Hello?")) fails e and e.kind is :not_found
  })
}

test "a note that draws nothing is refused" with test_tabs {
  play(() => {
    ann = joined("ann")
    tab = ann.open_tab("/strips/{hosted(ann)}")
    tab.type("Note", "\u{3164}")
    tab.click("Post")
    expect tab.is_visible("Write a note of up to 500 characters.")
    expect tab.is_visible("There are no notes here.")
  })
}
