// Putting back a panel that was taken out.
import calls { ExportCall, Seen }
import tasks
import server/scenarios { kill, start, wait }
import ../share/samples { fox_has_it, robot_has_it, sample_panel, saying }
import ./account { joined, signed_in }
import ./main { play }
import ./panels
import ./server_helpers {
  clearing, deletion, hosted, hosted_between, offers, outline, putting_back, take_out, write,
}
import ./strips
import ./strips { Occupant }

with scenarios

test "its writer, the host or staff put back what they took out, and nobody else can" {
  play(() => {
    people = [joined("ann"), joined("bo"), signed_in("admin"), joined("cy")]
    (id, taker) = (hosted(people[0]), each(0..3))
    write(people[1], id, 2, sample_panel(1, 1, 0))
    at_first = people[1].send(Server.strips.get(id))
    undoing = take_out(people[taker], id, 2)
    kill()
    start([])
    for i, other in people {
      if i == taker { continue }
      expect offers(other, id).is_empty()
      expect other.send(undoing) fails e
        and e.message == "Only the person who took a panel out can put it back."
    }

    expect offers(people[taker], id) == [2]
    people[taker].send(undoing)
    expect people[1].send(Server.strips.get(id)) == at_first
    expect people[taker].send(undoing) fails e and e.message.starts_with("There's no panel to put")
  })
}

test "a panel that no longer fits is refused, and kept until it does" {
  play(() => {
    (ann, bo, cy) = (joined("ann"), joined("bo"), joined("cy"))
    id = hosted(ann, length: 4)
    write(bo, id, 1, sample_panel(1, 1, 0))
    undoing = take_out(bo, id, 1)
    write(cy, id, 2, sample_panel(0, 2, 1))
    expect bo.send(undoing) fails e
      and e.message
        == "This doesn't fit the strip as it is now: 3 things would have to change between panels 2 and 3, and there's only room for 1."
    expect outline(bo, id) == ["by ann", "open", "by cy", "by ann"] and offers(bo, id) == [1]

    _ = take_out(cy, id, 2)
    bo.send(undoing)
    expect outline(bo, id) == ["by ann", "by bo", "open", "by ann"] and offers(cy, id) == [2]
  })
}

test "a panel isn't put back where its characters would have no room to meet" {
  play(() => {
    (bo, cy) = (joined("bo"), joined("cy"))
    id = hosted_between(bo, fox_has_it, robot_has_it, 5)
    write(bo, id, 1, saying("Mine.", fox_has_it))
    undoing = take_out(bo, id, 1)
    write(cy, id, 3, saying("Ha!", robot_has_it))
    expect bo.send(undoing) fails e and e.message.contains("The characters have to meet")
  })
}

test "any claim stops it, even their own, until that's given back, is freed or runs out" {
  play(() => {
    (ann, bo) = (joined("ann"), joined("bo"))
    (id, holder) = (hosted(ann), if each(true, false) { copy bo } else { joined("cy") })
    write(bo, id, 1, sample_panel(0, 1, 0))
    undoing = take_out(bo, id, 1)
    holder.send(Server.panels.reserve(id, 1))
    wait(29m)
    expect offers(bo, id).is_empty()
    expect bo.send(undoing) fails e and e.message == "Panel 2 can't be put back while it's claimed."

    match each(0..3) {
      0 => holder.send(clearing(holder, id, 1))
      1 => ann.send(clearing(ann, id, 1))
      else => wait(1m)
    }

    bo.send(putting_back(bo, id, 1))
    expect outline(holder, id)[1] == "by bo"
  })
}

test "taking a panel out from an old screen doesn't take over the right to put it back" {
  play(() => {
    (ann, bo) = (joined("ann"), joined("bo"))
    id = hosted(ann)
    write(bo, id, 1, sample_panel(0, 1, 0))
    late = clearing(ann, id, 1)
    _ = take_out(bo, id, 1)
    expect ann.send(late) fails e and e.message == "Panel 2 has been emptied since you saw it."
    expect offers(ann, id).is_empty() and offers(bo, id) == [1]
  })
}

test "an old screen doesn't put back a later panel, and a caller can't choose what comes back" {
  play(() => {
    (ann, bo) = (joined("ann"), joined("bo"))
    id = hosted(ann)
    write(bo, id, 1, sample_panel(0, 1, 0))
    late = take_out(ann, id, 1)
    write(bo, id, 1, sample_panel(0, 1, 0, "Worse."))
    _ = take_out(ann, id, 1)
    expect ann.send(late) fails e and e.message.starts_with("You've taken another panel out")

    offer = copy ann.send(Server.strips.get(id)).slots[1].restorable else panic("she took it out")
    for forged in [
      Occupant { ..offer, panel: sample_panel(0, 1, 0, "I quit.") },
      Occupant { ..offer, writer_id: "ann" },
      Occupant { ..offer, position: 2 },
      Occupant { ..offer, position: 99 },
      Occupant { ..offer, strip_id: hosted(ann) },
    ] {
      expect ann.post_call(Server.panels.put_back(Seen.of(forged))).status() is 400..500
    }

    expect outline(ann, id)[1..3] == ["open", "open"]
  })
}

test "a strip is deleted with the panels taken out of it, but not from before one came back" {
  play(() => {
    (ann, bo) = (joined("ann"), joined("bo"))
    (id, other_id) = (hosted(ann), hosted(ann))
    for strip_id in [copy id, copy other_id] {
      write(bo, strip_id, 1, sample_panel(0, 1, 0))
      _ = take_out(bo, strip_id, 1)
    }

    late = deletion(ann, id)
    bo.send(putting_back(bo, id, 1))
    expect ann.send(late) fails e and e.code == "changed_elsewhere"
    undoing = take_out(bo, id, 1)
    ann.send(late)
    expect bo.send(undoing) fails e and e.message.contains("been deleted")
    expect offers(bo, other_id) == [1]
  })
}

test "putting back races a claim, a late hand-in or a clashing neighbor, and just one wins" {
  play(() => {
    (ann, bo, cy) = (joined("ann"), joined("bo"), joined("cy"))
    id = hosted(ann, length: 4)
    write(bo, id, 1, sample_panel(1, 1, 0))
    undoing = take_out(ann, id, 1)
    (held, rival, if_lost, still_offered) = each<(Size, ExportCall<()>, List<Text>, List<Size>)>(
      (1, Server.panels.reserve(id, 1), ["held by cy", "open"], []),
      (1, Server.panels.hand_in(id, 1, sample_panel(0, 2, 0)), ["by cy", "open"], []),
      (2, Server.panels.hand_in(id, 2, sample_panel(0, 2, 1)), ["open", "by cy"], [1]),
    )

    cy.send(Server.panels.reserve(id, held))
    wait(31m)
    simulate(only: [], () => {
      statuses = tasks.map_index(2, i => match i {
        0 => ann.post_call(undoing).status()
        else => cy.post_call(rival).status()
      })

      expect statuses.count(status => status == 200) == 1 and statuses.all(status => status < 500)
      if statuses[0] == 200 {
        expect outline(ann, id)[1..3] == ["by bo", "open"] and offers(ann, id).is_empty()
      } else {
        expect outline(ann, id)[1..3] == if_lost and offers(ann, id) == still_offered
      }
    })
  })
}

test "a panel isn't lost if the server crashes or its disk fails as it goes out or comes back" {
  play(() => {
    bo = joined("bo")
    id = hosted(bo)
    write(bo, id, 1, sample_panel(0, 1, 0))
    at_first = bo.send(Server.strips.get(id))
    call = if each(true, false) { clearing(bo, id, 1) } else { take_out(bo, id, 1) }
    _ = simulate(() => bo.post_call(call))
    if outline(bo, id)[1] == "open" { bo.send(putting_back(bo, id, 1)) }
    expect bo.send(Server.strips.get(id)) == at_first
  })
}
