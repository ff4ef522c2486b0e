import server/scenarios { kill, start, wait }
import ./account { joined }
import ./main { play }
import ./notes
import ./server_helpers { hosted }

with scenarios

test "a member can host 100 strips in a day, and no more, even after a restart" {
  set_time_limit(120s)
  play(() => {
    (ann, bo) = (joined("ann"), joined("bo"))
    for _ in 0..100 { _ = hosted(ann) }
    kill()
    start([])
    expect hosted(ann) fails e
      and e.message == "You've hosted 100 strips today, which is the limit. Try again tomorrow."
    ann.send(Server.notes.add(hosted(bo), "I can still post."))
    wait(24h)
    _ = hosted(ann)
  })
}

test "a member can post 1,000 notes in a day, and no more" {
  set_time_limit(120s)
  play(() => {
    (ann, bo) = (joined("ann"), joined("bo"))
    ids = [hosted(bo), hosted(bo)]
    for number in 0..1000 { ann.send(Server.notes.add(ids[number % 2], "Hello.")) }
    posting = Server.notes.add(hosted(ann), "Hello.")
    expect ann.send(posting) fails e
      and e.message == "You've posted 1,000 notes today, which is the limit. Try again tomorrow."
    bo.send(posting)
    wait(24h)
    ann.send(posting)
  })
}
