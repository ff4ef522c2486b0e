import server/scenarios { anonymous, kill, start }
import ../share/samples { sample_panel, sample_setup }
import ./account { joined, signed_in }
import ./main { play }
import ./panels
import ./server_helpers { clearing, deletion, hosted, outline, write }
import ./shelves

with scenarios

test "a new strip has its opening and its ending, with empty panels between" {
  play(() => {
    (id, bo) = (hosted(joined("ann"), length: 4), joined("bo"))
    expect outline(bo, id) == ["by ann", "open", "open", "by ann"]
    strip = bo.send(Server.strips.get(id))
    expect strip.slots[0].status is :written(first) and first.panel == sample_setup().opening
    expect strip.slots[3].status is :written(last) and last.panel == sample_setup().ending
  })
}

test "a strip that could never be finished isn't started" {
  play(() => {
    ann = joined("ann")
    expect hosted(ann, length: 3) fails e and e.message.contains("there's only room for 2")
    expect ann.send(Server.shelves.list(:unfinished, none)).items.is_empty()
  })
}

test "a strip is started once, even if it's sent again after the server is killed" {
  play(() => {
    ann = joined("ann")
    same_call = ann.with_header("idempotency-key", "k1")
    id = hosted(same_call)
    kill()
    start([])
    expect hosted(same_call) == id
    expect ann.send(Server.shelves.list(:unfinished, none)).items.size == 1
  })
}

test "a visitor can't read a strip or host one" {
  play(() => {
    id = hosted(joined("ann"))
    expect anonymous().send(Server.strips.get(id)) fails e and e.kind is :signed_out
    expect hosted(anonymous()) fails e and e.kind is :signed_out
  })
}

test "only the host or staff can retitle a strip, or delete it" {
  play(() => {
    (ann, bo) = (joined("ann"), joined("bo"))
    (id, manager) = (hosted(ann), if each(true, false) { ann } else { signed_in("admin") })
    better = Heading { title: "Locked Out", premise: "It's late." }
    retitling = Server.strips.retitle(id, Edit.of(Heading { title: "The Key" }, better))
    deleting = deletion(ann, id)
    expect not bo.send(Server.strips.get(id)).may_manage
    expect bo.send(retitling) fails e and e.message == "Only the strip's host can do that."
    expect bo.send(deleting) fails e and e.kind is :forbidden

    expect manager.send(retitling) == better and bo.send(Server.strips.get(id)).heading == better
    manager.send(deleting)
    expect bo.send(Server.panels.reserve(id, 1)) fails e and e.message.contains("been deleted")
  })
}

test "a strip isn't deleted from a screen that doesn't show its newest panel" {
  play(() => {
    ann = joined("ann")
    id = hosted(ann)
    late = deletion(ann, id)
    write(joined("bo"), id, 1, sample_panel(0, 1, 0))
    expect ann.send(late) fails e and e.code == "changed_elsewhere"
  })
}

test "a strip isn't deleted from an old screen when one panel has gone and another has come" {
  play(() => {
    (ann, bo) = (joined("ann"), joined("bo"))
    id = hosted(ann)
    write(bo, id, 1, sample_panel(0, 1, 0))
    late = deletion(ann, id)
    bo.send(clearing(bo, id, 1))
    write(joined("cy"), id, each(1, 2), sample_panel(0, 1, 1))
    expect ann.send(late) fails e and e.code == "changed_elsewhere"
  })
}

test "a strip can't be given a title that draws nothing" {
  play(() => {
    (ann, unseen) = (joined("ann"), Heading { title: "\u{3164}" })
    expect hosted(ann, title: unseen.title) fails e and e.message == "Give it a title."
    retitling = Server.strips.retitle(hosted(ann), Edit.of(Heading { title: "The Key" }, unseen))
    expect ann.send(retitling) fails e and e.message == "Give it a title."
  })
}
