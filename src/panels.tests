import calls { ExportCall }
import tasks
import server/scenarios { TestClient, anonymous, kill, start, wait }
import ./account { joined, signed_in }
import ./main { play }
import ./strips { hosted, outline }

with scenarios

// The call that this person's page would make to clear a panel, as they see it now.
fn clearing(by_whom: TestClient, id: Str, position: Size) -> ExportCall<()> {
  slot = copy by_whom.send(Server.strips.get(id)).slots[position]
  Server.panels.clear(Seen.of(slot.clearable else panic("they aren't offered that")))
}

// ## Claims

test "only one writer holds a panel, even after a restart" {
  play(() => {
    (ann, bo) = (joined("ann"), joined("bo"))
    id = hosted(ann, length: 4)
    bo.send(Server.panels.reserve(id, 1))
    kill()
    start([])
    expect ann.send(Server.panels.reserve(id, 1)) fails e
      and e.message == "Another writer has claimed panel 2."
    expect outline(ann, id) == ["by ann", "held by bo", "open", "by ann"]
  })
}

test "five writers race for one panel, and exactly one gets it" {
  play(() => {
    simulate(only: [], () => {
      names = ["ann", "bo", "cy", "di", "ed"]
      writers = names.map(name => joined(name))
      id = hosted(writers[0])
      replies = tasks.map_index(5, i => writers[i].post_call(Server.panels.reserve(id, 2)))
      expect replies.count(reply => reply.status() == 200) == 1
      winner = replies.find_where(reply => reply.status() == 200) else panic("one won")
      expect outline(writers[0], id)[2] == "held by {names[winner]}"
    })
  })
}

test "a written panel can't be claimed, nor one that isn't there, nor any by a visitor" {
  play(() => {
    ann = joined("ann")
    id = hosted(ann)
    expect ann.send(Server.panels.reserve(id, 5)) fails e
      and e.message == "Panel 6 has already been written."
    expect ann.send(Server.panels.reserve(id, 6)) fails e and e.kind is :not_found
    expect anonymous().send(Server.panels.reserve(id, 1)) fails e and e.kind is :signed_out
  })
}

test "a writer holds one panel of a strip at a time" {
  play(() => {
    ann = joined("ann")
    (id, other_id) = (hosted(ann), hosted(ann))
    ann.send(Server.panels.reserve(id, 1))
    ann.send(Server.panels.reserve(other_id, 1))
    expect ann.send(Server.panels.reserve(id, 2)) fails e
      and e.message == "You hold panel 2. Hand it in or give it back first."
    ann.send(clearing(ann, id, 1))
    ann.send(Server.panels.reserve(id, 2))
  })
}

test "a claim is safe for 30 minutes after its writer last worked on it" {
  play(() => {
    (ann, bo) = (joined("ann"), joined("bo"))
    id = hosted(ann)
    bo.send(Server.panels.reserve(id, 1))
    wait(20m)
    bo.send(Server.panels.renew(id, 1))
    wait(29m)
    expect ann.send(Server.panels.reserve(id, 1)) fails _
    wait(1m)
    expect outline(ann, id)[1] == "open" and outline(bo, id)[1] == "held by bo"
    ann.send(Server.panels.reserve(id, 1))
    bo.send(Server.panels.renew(id, 1))
    expect outline(bo, id)[1] == "held by ann"
  })
}

test "the host or staff can free a claim, but another writer can't" {
  play(() => {
    (ann, bo, cy) = (joined("ann"), joined("bo"), joined("cy"))
    id = hosted(ann)
    for manager in [copy ann, signed_in("admin")] {
      bo.send(Server.panels.reserve(id, 1))
      expect cy.send(Server.strips.get(id)).slots[1].clearable is none
      expect cy.send(clearing(bo, id, 1)) fails e and e.kind is :forbidden
      manager.send(clearing(manager, id, 1))
      bo.send(Server.panels.renew(id, 1))
      expect outline(bo, id)[1] == "open"
    }
  })
}

test "freeing a claim from an old screen doesn't free the next writer's" {
  play(() => {
    (ann, bo, cy) = (joined("ann"), joined("bo"), joined("cy"))
    id = hosted(ann)
    bo.send(Server.panels.reserve(id, 1))
    late = clearing(ann, id, 1)
    bo.send(clearing(bo, id, 1))
    cy.send(Server.panels.reserve(id, 1))
    expect ann.send(late) fails e and e.code == "changed_elsewhere"
    expect outline(ann, id)[1] == "held by cy"
  })
}
