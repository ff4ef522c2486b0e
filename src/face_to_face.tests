// Strips in which an object changes hands only where its two characters meet.
import random
import tasks
import server/scenarios { kill, start }
import ../share/continuity { suggest }
import ../share/samples { fox_has_it, robot_has_it, saying }
import ../share/scene { Scene }
import ../share/way { Rule }
import ./account { joined }
import ./main { play }
import ./panels
import ./server_helpers { hosted_between, outline, write }
import ./strips

with scenarios

test "a strip isn't started without room for the trip there and back" {
  play(() => {
    ann = joined("ann")
    expect hosted_between(ann, fox_has_it, robot_has_it, 3) fails e
      and e.message.starts_with("3 things would have to change between panels 1 and 3")
      and e.message.contains("only room for 2. The characters have to meet")
    (length, rule) = each((4, Rule.face_to_face), (3, Rule.anywhere))
    id = hosted_between(ann, fox_has_it, robot_has_it, length, rule)
    kill()
    start([])
    expect ann.send(Server.strips.get(id)).rule == rule
  })
}

test "of two panels that leave no room to meet, only the first to arrive is accepted" {
  play(() => {
    (writers, rule) = ([joined("bo"), joined("cy")], each(Rule.face_to_face, Rule.anywhere))
    id = hosted_between(writers[0], fox_has_it, robot_has_it, 5, rule)
    (positions, panels) = ([1, 3], [saying("Mine.", fox_has_it), saying("Ha!", robot_has_it)])
    for i, writer in writers { writer.send(Server.panels.reserve(id, positions[i])) }
    simulate(only: [], () => {
      replies = tasks.map_index(
        2,
        i => writers[i].post_call(Server.panels.hand_in(id, positions[i], panels[i])),
      )
      expect replies.count(reply => reply.status() == 200) == if rule is :anywhere { 2 } else { 1 }
      if replies.find_where(reply => reply.status() != 200) is some(loser) {
        expect replies[loser].contains("3 things would have to change between panels 2 and 4")
        expect replies[loser].contains("only room for 2. The characters have to meet")
        expect outline(writers[0], id)[positions[loser]] == "held by {["bo", "cy"][loser]}"
      }
    })
  })
}

test "a panel that wouldn't have fitted anyway isn't told that the characters have to meet" {
  play(() => {
    bo = joined("bo")
    id = hosted_between(bo, fox_has_it, robot_has_it, 6)
    expect write(bo, id, 1, saying("Hm.", Scene { places: [2, 1], holders: [1] })) fails e
      and e.message.ends_with("between panels 1 and 2, and there's only room for 1.")
  })
}

test "the scenes that writers start from finish a tight strip, in any order" (seed: u64) {
  play(() => {
    ann = joined("ann")
    opening = Scene { places: [0, 1, 2, 3], holders: [0, 1, 2] }
    ending = Scene { ..opening, holders: [1, 2, 3] }
    expect hosted_between(ann, opening, ending, 8) fails e and e.message.starts_with("8 things")
    id = hosted_between(ann, opening, ending, 9)

    var scenes = List<Scene?>.filled(9, none), order = [1, 2, 3, 4, 5, 6, 7], rng = random.new(seed)
    scenes[0] = opening
    scenes[8] = ending
    rng.shuffle(edit order)
    for position in order {
      scene = suggest(:face_to_face, scenes, position)
      write(ann, id, position, saying("Next.", scene))
      scenes[position] = scene
    }

    expect outline(ann, id) == List.filled(9, "by ann")
  })
}
