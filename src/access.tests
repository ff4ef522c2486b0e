import calls { Edit, Seen }
import server/access_test { Customer }
import server/scenarios { anonymous, as_user, checkpoint }
import server/two_worlds
import ../share/panel { Words }
import ../share/samples { sample_panel }
import ./account { joined, mailed_code, signed_in }
import ./main { play }
import ./people { invited }
import ./server_helpers { clearing, hosted, putting_back, take_out, write }
import ./strips { Occupant }
import ./panels
import ./notes
import ./shelves
import ./strips
import ./reset

// This fails if a user can see or change what's another's, or use what's only for staff. It finds
// each export by itself. What the app is meant to share is listed here.
test "each route keeps users apart" with scenarios {
  set_time_limit(5m)
  access_test.run(play, set_up_users, [
    :shared("/_calls/account/join"),
    :shared("/_calls/reset/*"),
    :shared("/_calls/shelves/list"),
    :shared("/_calls/strips/get"),
    :shared("/_calls/notes/list"),
    :shared("/_calls/notes/add"),
    :shared_input("/_calls/notes/remove", "strip_id"),
    // Anyone may write in any strip. panels.tests has what one writer can't do to another.
    :shared("/_calls/panels/reserve"),
    :shared_input("/_calls/panels/renew", "id"),
    :shared_input("/_calls/panels/clear", "strip_id"),
  ])
}

// The test above lets a `:shared` route send anything. This one plays a scene twice, changing only
// a secret, and fails if any route then sends an outsider something different.
test "only staff can tell what a member's email address is" with scenarios {
  set_time_limit(5m)
  two_worlds.run(play, worlds => {
    (admin, (bo, _)) = (signed_in("admin"), invited("bo"))
    _ = hosted(bo)
    _ = worlds.secretly_either(
      owner: admin,
      outsiders: [bo, anonymous()],
      () => admin.post_call(Server.people.invite("Ann", "ann@example.com", :member)),
      () => admin.post_call(Server.people.invite("Ann", "amy@example.com", :member)),
    )
  })
}

// An address is likeliest to slip out where its owner is named: in a credit, a claim, a note or a
// refusal. Signing in is left to the test above, since here Bo would be handed Ann's password.
test "a writer's email address doesn't show in their work" with scenarios {
  set_time_limit(5m)
  two_worlds.run(
    play,
    worlds => {
      (admin, (bo, _), since) = (signed_in("admin"), invited("bo"), checkpoint())
      var mailbox = "ann"
      _ = worlds.secretly_either(
        owner: admin,
        outsiders: [bo, anonymous()],
        () => admin.post_call(Server.people.invite("Ann", "ann@example.com", :member)),
        () => {
          mailbox = "amy"
          admin.post_call(Server.people.invite("Ann", "amy@example.com", :member))
        },
      )

      // Her client has the same name in both worlds, or the ids that she's given would differ.
      anonymous().send(Server.reset.set_password(mailed_code(mailbox, since), "a-password"))
      signing_in = Server.account.sign_in("{mailbox}@example.com", "a-password")
      ann = as_user("ann").with_login(anonymous().post_call(signing_in))
      (id, panel) = (hosted(ann), sample_panel(0, 1, 0))
      write(ann, id, 1, panel)
      ann.send(Server.panels.reserve(id, 2))
      ann.send(Server.notes.add(id, "Hello."))
      for position in [1, 2] {
        expect bo.send(Server.panels.reserve(id, position)) fails _
        expect bo.send(Server.panels.hand_in(id, position, panel)) fails _
        expect bo.send(clearing(ann, id, position)) fails _
      }
    },
    except: ["POST /_calls/account/sign_in"],
  )
}

// They also guess at its words in a call to put it back, in case a right guess is told apart.
test "not even the host or an admin can tell what a withdrawn panel said" with scenarios {
  set_time_limit(5m)
  two_worlds.run(play, worlds => {
    (admin, (ann, _), (bo, bo_id), (cy, _)) =
      (signed_in("admin"), invited("ann"), invited("bo"), invited("cy"))
    id = hosted(ann)
    (one, other) = (sample_panel(0, 1, 0, "Shortcut!"), sample_panel(0, 1, 0, "Long way!"))
    bo.send(Server.panels.reserve(id, 1))
    _ = worlds.secretly_either(
      owner: bo,
      outsiders: [copy ann, copy cy, copy admin, anonymous()],
      () => bo.post_call(Server.panels.hand_in(id, 1, one)),
      () => bo.post_call(Server.panels.hand_in(id, 1, other)),
    )

    _ = take_out(bo, id, 1)
    for outsider in [ann, cy, admin] {
      for panel in [copy one, copy other] {
        guess = Occupant { strip_id: id, position: 1, writer_id: bo_id, panel }
        expect outsider.send(Server.panels.put_back(Seen.of(guess))) fails _
      }
    }
  })
}

// The first test lets anyone call what's `:shared`, so this one shuts visitors out of that.
test "a visitor can't read or change what members share" with scenarios {
  play(() => {
    (ann, visitor) = (joined("ann"), anonymous())
    id = hosted(ann)
    ann.send(Server.notes.add(id, "Hello."))
    note_id = ann.send(Server.notes.list(id, none)).notes[0].id
    write(ann, id, 3, sample_panel(1, 1, 0))
    _ = take_out(ann, id, 3)
    ann.send(Server.panels.reserve(id, 1))
    for reply in [
      visitor.post_call(Server.shelves.list(:unfinished, none)),
      visitor.post_call(Server.strips.get(id)),
      visitor.post_call(Server.notes.list(id, none)),
      visitor.post_call(Server.notes.add(id, "Boo.")),
      visitor.post_call(Server.notes.remove(id, note_id)),
      visitor.post_call(Server.panels.reserve(id, 2)),
      visitor.post_call(Server.panels.renew(id, 1)),
      visitor.post_call(clearing(ann, id, 1)),
      visitor.post_call(putting_back(ann, id, 3)),
    ] {
      expect reply.status() == 401
    }
  })
}

// List what a lower role may use after `except`, so that a route that's added later is refused too.
const only_for_admins = """
  /_calls/people/* except /_calls/people/list /_calls/people/invite /_calls/people/withdraw
  /_calls/people/set_disabled
  """

// This is called for each of two users, on one server. If the test can't make an export work, it
// prints a line to add here, and a release waits for that.
fn set_up_users(name: Str) -> Customer {
  (user, signed_out, admin) = (joined(name), joined("old-{name}"), signed_in("admin"))
  expect signed_out.post("/_calls/sign_out", "").status() == 204
  ((clerk, _), (leaver, leaver_id)) =
    (invited("clerk-{name}", :staff), invited("left-{name}", :staff))
  id = hosted(user, title: name)
  panel = sample_panel(0, 1, 0, name)
  write(user, id, 1, panel)
  _ = user.send(Server.panels.reword(id, 1, Edit.of(panel.words, Words { caption: name })))
  user.send(take_out(user, id, 1))
  write(user, id, 3, sample_panel(1, 1, 0, "{name} again"))
  _ = take_out(user, id, 3)
  user.send(Server.panels.reserve(id, 2))
  user.send(Server.notes.add(id, "{name} at first"))
  user.send(Server.notes.remove(id, user.send(Server.notes.list(id, none)).notes[0].id))
  user.send(Server.notes.add(id, name))
  Customer {
    people: [user],
    staff: [copy admin, copy clerk],  // They may see every user's data.
    staff_only: ["/_calls/people/*"],
    refused: [(signed_out, "/_calls/account/my_name"), (clerk, only_for_admins)],
    leavers: [(leaver, admin.new_call(Server.people.set_disabled(leaver_id, true)))],
  }
}
