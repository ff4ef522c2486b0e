import tasks
import server/scenarios { anonymous, kill, start, wait }
import ../share/panel { Line }
import ../share/samples { sample_panel }
import ./account { joined, signed_in }
import ./main { play }
import ./server_helpers { clearing, hosted, outline, write }

with scenarios

// ## Claims

test "only one writer holds a panel, even after a restart" {
  play(() => {
    (ann, bo) = (joined("ann"), joined("bo"))
    id = hosted(ann, length: 4)
    bo.send(Server.panels.reserve(id, 1))
    kill()
    start([])
    expect ann.send(Server.panels.reserve(id, 1)) fails e
      and e.message == "Another writer has claimed panel 2."
    expect outline(ann, id) == ["by ann", "held by bo", "open", "by ann"]
  })
}

test "five writers race for one panel, and exactly one gets it" {
  play(() => {
    names = ["ann", "bo", "cy", "di", "ed"]
    writers = names.map(name => joined(name))
    id = hosted(writers[0])
    simulate(only: [], () => {
      replies = tasks.map_index(5, i => writers[i].post_call(Server.panels.reserve(id, 2)))
      expect replies.count(reply => reply.status() == 200) == 1
      winner = replies.find_where(reply => reply.status() == 200) else panic("one won")
      expect outline(writers[0], id)[2] == "held by {names[winner]}"
    })
  })
}

test "a written panel can't be claimed, nor one that isn't there, nor any by a visitor" {
  play(() => {
    ann = joined("ann")
    id = hosted(ann)
    expect ann.send(Server.panels.reserve(id, 5)) fails e
      and e.message == "Panel 6 has already been written."
    expect ann.send(Server.panels.reserve(id, 6)) fails e and e.kind is :not_found
    expect anonymous().send(Server.panels.reserve(id, 1)) fails e and e.kind is :signed_out
  })
}

test "a writer holds one panel of a strip at a time" {
  play(() => {
    ann = joined("ann")
    (id, other_id) = (hosted(ann), hosted(ann))
    ann.send(Server.panels.reserve(id, 1))
    ann.send(Server.panels.reserve(other_id, 1))
    expect ann.send(Server.panels.reserve(id, 2)) fails e
      and e.message == "You hold panel 2. Hand it in or give it back first."
    ann.send(clearing(ann, id, 1))
    ann.send(Server.panels.reserve(id, 2))
  })
}

test "a claim is safe for 30 minutes after its writer last worked on it" {
  play(() => {
    (ann, bo) = (joined("ann"), joined("bo"))
    id = hosted(ann)
    bo.send(Server.panels.reserve(id, 1))
    wait(20m)
    bo.send(Server.panels.renew(id, 1))
    wait(29m)
    expect ann.send(Server.panels.reserve(id, 1)) fails _
    wait(1m)
    expect outline(ann, id)[1] == "open" and outline(bo, id)[1] == "held by bo"
    ann.send(Server.panels.reserve(id, 1))
    bo.send(Server.panels.renew(id, 1))
    expect outline(bo, id)[1] == "held by ann"
  })
}

test "the host or staff can free a claim, but another writer can't" {
  play(() => {
    (ann, bo, cy) = (joined("ann"), joined("bo"), joined("cy"))
    id = hosted(ann)
    for manager in [copy ann, signed_in("admin")] {
      bo.send(Server.panels.reserve(id, 1))
      expect cy.send(Server.strips.get(id)).slots[1].clearable is none
      expect cy.send(clearing(bo, id, 1)) fails e and e.kind is :forbidden
      manager.send(clearing(manager, id, 1))
      bo.send(Server.panels.renew(id, 1))
      expect outline(bo, id)[1] == "open"
    }
  })
}

test "freeing a claim from an old screen doesn't free the next writer's" {
  play(() => {
    (ann, bo, cy) = (joined("ann"), joined("bo"), joined("cy"))
    id = hosted(ann)
    bo.send(Server.panels.reserve(id, 1))
    late = clearing(ann, id, 1)
    bo.send(clearing(bo, id, 1))
    cy.send(Server.panels.reserve(id, 1))
    expect ann.send(late) fails e and e.code == "changed_elsewhere"
    expect outline(ann, id)[1] == "held by cy"
  })
}

test "a claim that has gone can't be freed, but giving it back does no harm" {
  play(() => {
    (ann, bo) = (joined("ann"), joined("bo"))
    id = hosted(ann)
    bo.send(Server.panels.reserve(id, 1))
    (freeing, giving_back) = (clearing(ann, id, 1), clearing(bo, id, 1))
    ann.send(clearing(ann, id, 1))
    expect ann.send(freeing) fails e and e.message == "Panel 2 has been emptied since you saw it."
    bo.send(giving_back)
    expect outline(ann, id)[1] == "open"
  })
}

// ## Handing in
// The sample strip goes from sample_panel(0, 1, 0) to sample_panel(1, 2, 1).

test "three writers finish a strip, in any order" {
  play(() => {
    (ann, bo, cy) = (joined("ann"), joined("bo"), joined("cy"))
    id = hosted(ann, length: 5)
    write(bo, id, 3, sample_panel(1, 1, 1))
    write(cy, id, 1, sample_panel(0, 1, 0))
    write(ann, id, 2, sample_panel(1, 1, 0))
    expect outline(bo, id) == ["by ann", "by cy", "by ann", "by bo", "by ann"]
  })
}

test "a panel is refused if the gap on either side couldn't be bridged, and stays claimed" {
  play(() => {
    bo = joined("bo")
    id = hosted(bo, length: 4)
    expect write(bo, id, 1, sample_panel(1, 2, 0)) fails e
      and e.message.contains("2 things would have to change between panels 1 and 2")
    expect write(bo, id, 1, sample_panel(0, 1, 0)) fails e
      and e.message.contains("3 things would have to change between panels 2 and 4")
    expect outline(bo, id)[1] == "held by bo"
  })
}

test "of two panels that each fit, but not together, only the first to arrive is accepted" {
  play(() => {
    writers = [joined("ann"), joined("bo")]
    id = hosted(writers[0], length: 4)
    panels = [sample_panel(1, 1, 0), sample_panel(0, 2, 1)]
    for i, writer in writers { writer.send(Server.panels.reserve(id, i + 1)) }
    simulate(only: [], () => {
      replies =
        tasks.map_index(2, i => writers[i].post_call(Server.panels.hand_in(id, i + 1, panels[i])))
      expect replies.count(reply => reply.status() == 200) == 1
      expect replies.count(reply => reply.contains("between panels 2 and 3")) == 1
    })
  })
}

test "only its holder can hand in a panel, and only once" {
  play(() => {
    (ann, bo) = (joined("ann"), joined("bo"))
    id = hosted(ann)
    handing_in = Server.panels.hand_in(id, 1, sample_panel(0, 1, 0))
    expect bo.send(handing_in) fails e and e.message.starts_with("You don't hold panel 2")
    bo.send(Server.panels.reserve(id, 1))
    expect ann.send(handing_in) fails e and e.kind is :forbidden
    bo.send(handing_in)
    expect bo.send(handing_in) fails e and e.message == "Panel 2 has already been written."
  })
}

test "a late panel is accepted unless someone has taken it over" {
  play(() => {
    (ann, bo, is_taken) = (joined("ann"), joined("bo"), each(false, true))
    id = hosted(ann)
    bo.send(Server.panels.reserve(id, 1))
    wait(3h)
    if is_taken { ann.send(Server.panels.reserve(id, 1)) }
    expect (bo.send(Server.panels.hand_in(id, 1, sample_panel(0, 1, 0))) fails _) == is_taken
  })
}

test "a late writer and a rival race for a panel, and just one of them has it" {
  play(() => {
    (ann, bo, is_handing_in) = (joined("ann"), joined("bo"), each(false, true))
    id = hosted(ann, length: 4)
    bo.send(Server.panels.reserve(id, 1))
    wait(31m)
    late = if is_handing_in {
      Server.panels.hand_in(id, 1, sample_panel(1, 1, 0))
    } else {
      Server.panels.reserve(id, 1)
    }

    simulate(only: [], () => {
      statuses = tasks.map_index(2, i => match i {
        0 => bo.post_call(late).status()
        else => ann.post_call(Server.panels.reserve(id, 1)).status()
      })

      expect statuses.count(status => status == 200) == 1 and statuses.all(status => status < 500)
      kept = if is_handing_in { "by bo" } else { "held by bo" }
      expect outline(ann, id)[1] == if statuses[0] == 200 { kept } else { "held by ann" }
    })
  })
}

test "a panel needs words, and can't put an object in two places or add to the cast" {
  play(() => {
    bo = joined("bo")
    id = hosted(bo)
    expect write(bo, id, 1, sample_panel(0, 1, 0, each(" ", "\u{200b}"))) fails e
      and e.message == "Add a line of dialogue or a caption first."

    var two_holders = sample_panel(0, 1, 0), stranger_speaks = sample_panel(0, 1, 0)
    two_holders.scene.holders.push(1)
    stranger_speaks.words.lines.push(Line { speaker: 2, text: "Hello!" })
    for panel in [two_holders, stranger_speaks, sample_panel(3, 1, 0), sample_panel(0, 1, 2)] {
      expect write(bo, id, 1, panel) fails e
        and e.message == "A panel has to use this strip's cast."
    }
  })
}

test "a panel can't be handed in with, or reworded to, text that draws nothing" {
  play(() => {
    (bo, unseen) = (joined("bo"), each("\u{200e}", "\u{ad}", "\u{3164}", "\u{2800}", "\u{1}"))
    (id, panel) = (hosted(bo), sample_panel(0, 1, 0))
    expect write(bo, id, 1, sample_panel(0, 1, 0, unseen)) fails e
      and e.message == "Add a line of dialogue or a caption first."
    write(bo, id, 1, panel)
    expect bo.send(Server.panels.reword(id, 1, Edit.of(panel.words, Words {
      caption: unseen,
    }))) fails e and e.message == "Add a line of dialogue or a caption first."
  })
}

test "a panel is saved once, even if the server crashes or its disk fails" {
  play(() => {
    bo = joined("bo")
    id = hosted(bo, length: 4)
    bo.send(Server.panels.reserve(id, 1))
    same_call = bo.with_header("idempotency-key", "k1")
    handing_in = Server.panels.hand_in(id, 1, sample_panel(1, 1, 0))
    _ = simulate(() => same_call.post_call(handing_in))
    same_call.send(handing_in)
    expect outline(bo, id) == ["by bo", "by bo", "open", "by bo"]
  })
}

// ## Afterwards

test "only its writer can reword a panel, and not to nothing or from an old screen" {
  play(() => {
    (ann, bo, panel) = (joined("ann"), joined("bo"), sample_panel(0, 1, 0))
    (id, better) = (hosted(ann), Words { caption: "Meanwhile…" })
    write(bo, id, 1, panel)
    rewording = Server.panels.reword(id, 1, Edit.of(panel.words, better))
    expect ann.send(rewording) fails e and e.kind is :forbidden
    expect bo.send(rewording) == better
    expect bo.send(Server.panels.reword(id, 1, Edit.of(better, Words {}))) fails e
      and e.message.starts_with("Add a line")
    expect bo.send(Server.panels.reword(id, 1, Edit.of(panel.words, Words {
      caption: "Or…",
    }))) fails e and e.code == "changed_elsewhere"
  })
}

test "a panel can be taken out by its writer or the host, but an end can't" {
  play(() => {
    (ann, bo, cy) = (joined("ann"), joined("bo"), joined("cy"))
    id = hosted(ann)
    for remover in [copy bo, copy ann] {
      write(bo, id, 2, sample_panel(0, 1, 0))
      expect cy.send(clearing(bo, id, 2)) fails e and e.kind is :forbidden
      remover.send(clearing(remover, id, 2))
      expect outline(cy, id)[2] == "open"
    }

    // The page isn't given this, so it's made from the record of another of Ann's panels.
    write(ann, id, 1, sample_panel(0, 1, 0, "Mine at last."))
    slots = copy ann.send(Server.strips.get(id)).slots
    expect slots[0].clearable is none and slots[5].clearable is none
    opening = Occupant { ..(slots[1].clearable else panic("it's hers")), position: 0 }
    expect ann.send(Server.panels.clear(Seen.of(opening))) fails e
      and e.message == "The opening and the ending can't be taken out."
  })
}

test "freeing a claim from an old screen doesn't take out the panel that it has become" {
  play(() => {
    (ann, bo) = (joined("ann"), joined("bo"))
    id = hosted(ann)
    bo.send(Server.panels.reserve(id, 1))
    late = clearing(ann, id, 1)
    write(bo, id, 1, sample_panel(0, 1, 0))
    expect ann.send(late) fails e and e.code == "changed_elsewhere"
  })
}
