// The screen where a writer works on a panel. The sample strip starts with Fox in the den holding
// the key and Owl in the wood, and ends with Fox in the wood and Owl at the quay holding the key.
import test_tabs { BrowserTab, css }
import server/scenarios { TestClient, becomes_true, wait }
import ../share/panel { Line, Panel, Words }
import ../share/samples { at_the_bakery, fox_has_it, robot_has_it, sample_panel, saying }
import ../share/scene { Scene }
import ./account { joined }
import ./main { play }
import ./page_helpers { claim_by_page, clear_by_page, hosted_cake, soon_says }
import ./panels
import ./server_helpers { clearing, hosted, hosted_between, outline, saved_panel, write }
import ./strips

with scenarios, test_tabs

fn unexplained(tab: BrowserTab) -> (List<Text>, List<Text>) {
  (
    tab.texts(css("#before .change > span:not(.token)")),
    tab.texts(css("#after .change > span:not(.token)")),
  )
}

test "a writer claims a panel, chooses how things stand, adds dialogue and hands it in" {
  play(() => {
    (id, bo) = (hosted(joined("ann")), joined("bo"))
    tab = claim_by_page(bo, id, 3)
    tab.click("the key: Owl")
    tab.click("Owl: the den")
    expect unexplained(tab)
      == (
        ["Owl goes from the wood to the den", "Owl gets the key from Fox"],
        ["Fox goes from the den to the wood", "Owl goes from the den to the quay"],
      )
    expect tab.texts(css(".neighbor .badge")) == ["No room to spare", "Room for 1 more"]
    expect tab.attribute(css("#preview .set"), "aria-label") == "the den: Fox, Owl (with the key)"

    tab.type("Caption", "Later.")
    tab.type("Line 1", "Give that back.")
    tab.press("enter")
    tab.type("Tone 2", "shouts")
    tab.type("Line 2", "Never!")
    tab.click("Add a line")
    expect tab.texts(css("#preview .balloon"))
      == ["Fox says: Give that back.", "Owl shouts: Never!"]
    tab.click("Hand it in")
    expect tab.address() == "/strips/{id}" and tab.is_visible("by bo")

    lines: List<Line> = [
      Line { speaker: 0, text: "Give that back." },
      Line { speaker: 1, tone: :shouts, text: "Never!" },
    ]
    expect saved_panel(bo, id, 2)
      == Panel { ..sample_panel(0, 0, 1), words: Words { caption: "Later.", lines } }
  })
}

test "a writer works between the nearest written panels, and starts from the one before" {
  play(() => {
    (ann, bo) = (joined("ann"), joined("bo"))
    id = hosted(ann, length: 7)
    write(ann, id, 1, sample_panel(0, 1, 1, "Before."))
    write(ann, id, 4, sample_panel(1, 1, 1, "After."))
    tab = claim_by_page(bo, id, 3)
    expect tab.texts(css(".neighbor h3")) == ["Since panel 2", "Before panel 5"]
    expect tab.texts(css(".neighbor .balloon")) == ["Fox says: Before.", "Fox says: After."]
    expect tab.texts(css(".choices [aria-pressed=true]")) == ["the den", "the wood", "Owl"]

    // Owl stands on the right, so that's where the balloon points.
    tab.type("Speaker 1", "1")
    tab.type("Line 1", "Over here.")
    expect tab.attribute(css("#preview .balloon"), "style") is some(style) and style.contains("75%")
  })
}

test "a panel that changes too much can't be handed in until a change is undone" {
  play(() => {
    bo = joined("bo")
    tab = claim_by_page(bo, hosted(bo), 2)
    tab.click(css("#after .change:nth-last-child(1) button"))
    tab.click("Fox: the quay")
    expect tab.texts(css("#verdict")) == [
      "It doesn't fit: 2 things would have to change between panels 1 and 2, and there's only room for 1.",
    ]
    expect tab.is_visible("1 too many") and tab.is_disabled("Hand it in")
    tab.click(css("#before .change:nth-last-child(2) button"))
    expect unexplained(tab).0 == ["Owl gets the key from Fox"]

    tab.click("Hand it in")
    expect tab.is_visible("Add a line of dialogue or a caption first.")
  })
}

test "a neighbor that someone else adds is counted at once, and what's typed stays" {
  play(() => {
    (ann, bo) = (joined("ann"), joined("bo"))
    id = hosted(ann)
    tab = claim_by_page(bo, id, 4)
    tab.click("Fox: the wood")
    tab.type("Line 1", "Lovely day.")
    expect not tab.is_disabled("Hand it in")

    write(ann, id, 2, sample_panel(0, 2, 1))
    expect becomes_true(3s, () => tab.is_visible("Since panel 3"))
    expect tab.is_visible("2 too many") and tab.is_disabled("Hand it in")
    wait(1s)
    tab.click("Make it fit")
    tab.click("Hand it in")
    expect saved_panel(bo, id, 3) == sample_panel(0, 2, 1, "Lovely day.")
  })
}

test "a panel that's overtaken on its way to the server is refused, with the reason" {
  play(() => {
    (ann, bo) = (joined("ann"), joined("bo"))
    id = hosted(ann)
    tab = claim_by_page(bo, id, 4)
    tab.click("Fox: the wood")
    tab.type("Line 1", "Lovely day.")
    tab.set_network(:late_request(2s))
    tab.click("Hand it in")
    write(ann, id, 2, sample_panel(0, 2, 1))
    expect becomes_true(10s, () => tab.has_text(css("body"), "doesn't fit the strip as it is now"))
    expect tab.value("Line 1") == "Lovely day." and outline(bo, id)[3] == "held by bo"
  })
}

test "a panel is handed in once, whatever the network does" {
  play(() => {
    bo = joined("bo")
    id = hosted(bo)
    tab = claim_by_page(bo, id, 2)
    tab.type("Line 1", "Well?")
    tab.set_network(each(:lost_request(1), :lost_reply(1), :repeat(5s)))
    tab.click("Hand it in")
    wait(45s)
    expect tab.address() == "/strips/{id}" and saved_panel(bo, id, 1) == sample_panel(0, 1, 0)
    expect not tab.has_text(css("body"), "already been written")
  })
}

test "working on a panel keeps its claim, but leaving it open doesn't" {
  play(() => {
    (ann, bo) = (joined("ann"), joined("bo"))
    id = hosted(ann)
    tab = claim_by_page(bo, id, 2)
    tab.hide()
    wait(25m)
    tab.show()
    tab.type("Line 1", "Still here.")
    wait(5s)
    tab.hide()
    wait(29m)
    expect outline(ann, id)[1] == "held by bo"
    wait(2m)
    expect outline(ann, id)[1] == "open"
    tab.show()
    expect tab.is_visible("Your time is up, so anyone may take this over")
  })
}

test "a writer who types without a pause keeps their claim" {
  set_time_limit(120s)
  play(() => {
    (ann, bo) = (joined("ann"), joined("bo"))
    id = hosted(ann)
    tab = claim_by_page(bo, id, 2)
    wait(5s)
    tab.hide()
    wait(29m + 40s)
    tab.show()
    for length in 1..=40 {
      tab.type("Line 1", "o".repeat(length))
      wait(1s)
    }

    expect outline(ann, id)[1] == "held by bo"
  })
}

test "a writer's work keeps their claim, at the last moment or in an outage" {
  play(() => {
    (ann, bo) = (joined("ann"), joined("bo"))
    id = hosted(ann)
    tab = claim_by_page(bo, id, 2)
    wait(5s)
    bo.send(Server.panels.renew(id, 1))
    if each(true, false) {
      wait(29m + 58s)
      tab.type("Line 1", "Just in time.")
      wait(2500ms)
    } else {
      wait(25m)
      tab.set_network(:offline)
      tab.type("Line 1", "In a tunnel.")
      wait(2m)
      tab.set_network(:ok)
      wait(4m)
    }

    expect outline(ann, id)[1] == "held by bo"
  })
}

test "someone else's panel doesn't renew the claim of a writer who has walked away" {
  play(() => {
    (ann, bo) = (joined("ann"), joined("bo"))
    id = hosted(ann)
    _ = claim_by_page(bo, id, 4)
    wait(25m)
    write(ann, id, 1, sample_panel(0, 1, 1))
    wait(6m)
    expect outline(ann, id)[3] == "open"
  })
}

test "a line or a caption takes no line breaks, from Enter or a paste" {
  play(() => {
    bo = joined("bo")
    tab = claim_by_page(bo, hosted(bo), 2)
    field = each("Caption", "Line 1")
    tab.paste(field, "One\ntwo.")
    tab.press_in(field, each("enter", "shift+enter"))
    expect tab.value(field) == "One two." and tab.is_visible("Hand it in")
  })
}

test "Enter starts a line for the next speaker, up to four, and never hands the panel in" {
  play(() => {
    (id, bo) = (hosted_cake(joined("ann")), joined("bo"))
    tab = claim_by_page(bo, id, 2)
    for i, line in ["One.", "Two.", "Three.", "Four."] {
      tab.type("Line {i + 1}", line)
      tab.press("enter")
    }

    expect tab.texts(css("#preview .balloon"))
      == ["Juniper says: One.", "Bolt says: Two.", "Mrs. Pike says: Three.", "Juniper says: Four."]
    expect tab.count(css(".line")) == 4 and not tab.is_visible("Add a line")
    expect tab.address() == "/strips/{id}/panels/2" and outline(bo, id)[1] == "held by bo"
  })
}

type Work = types | moves_fox | changes_tone
type Event = works(Work) | works_offline(Work) | works_twice(Work) | idles | neighbor_changes
type Events = List<Event> where it.size <= 8

// Each of these changes the panel, however it stands.
fn do_work(tab: BrowserTab, work: Work) {
  match work {
    :types => tab.type("Line 1", "{tab.value("Line 1")}o")
    :moves_fox => {
      is_in_den = tab.attribute("Fox: the den", "aria-pressed") == "true"
      tab.click(if is_in_den { "Fox: the wood" } else { "Fox: the den" })
    }
    :changes_tone =>
      tab.type("Tone 1", if tab.value("Tone 1") == "says" { "thinks" } else { "says" })
  }
}

// In whole milliseconds, as the store keeps it.
fn renewed_at(writer: TestClient, id: Str, position: Size) -> Int {
  status = copy writer.send(Server.strips.get(id)).slots[position].status
  :claimed(held) = status else panic("nobody else claims it")
  (held.until - 30m).ms()
}

test "a claim is renewed by all of its writer's work, and by nothing else" (events: Events) {
  set_time_limit(5m)
  play(() => {
    (ann, bo) = (joined("ann"), joined("bo"))
    id = hosted(ann)
    tab = claim_by_page(bo, id, 4)
    wait(5s)
    for event in events {
      (was, start) = (renewed_at(bo, id, 3), Clock.now().ms())
      match event {
        :works(work) => {
          do_work(tab, work)
          wait(1s)
          expect renewed_at(bo, id, 3) >= start
        }
        :works_offline(work) => {
          tab.set_network(:offline)
          do_work(tab, work)
          wait(45s)
          tab.set_network(:ok)
          expect becomes_true(30s, () => renewed_at(bo, id, 3) >= start)
        }
        :works_twice(work) => {
          do_work(tab, work)
          wait(1s)
          again = Clock.now().ms()
          do_work(tab, work)
          wait(3s)
          expect renewed_at(bo, id, 3) >= again
        }
        :idles => wait(1m)
        :neighbor_changes => if saved_panel(ann, id, 1) is none {
          write(ann, id, 1, sample_panel(0, 1, 1))
        } else {
          ann.send(clearing(ann, id, 1))
        }
      }

      wait(10s)
      if event is :idles | :neighbor_changes { expect renewed_at(bo, id, 3) == was }
    }
  })
}

test "a draft lasts through a reload, and through losing the claim" {
  play(() => {
    (ann, bo) = (joined("ann"), joined("bo"))
    id = hosted(ann)
    tab = claim_by_page(bo, id, 2)
    tab.click("the key: Owl")
    tab.type("Line 1", "Catch!")
    wait(5s)
    tab.reload()
    ann.send(clearing(ann, id, 1))
    expect becomes_true(3s, () => tab.is_visible("You don't hold this panel"))
    expect tab.is_disabled("Hand it in")
    wait(1s)
    tab.click("Claim panel 2")
    tab.click("Hand it in")
    expect saved_panel(bo, id, 1) == sample_panel(0, 1, 1, "Catch!")
  })
}

test "a writer keeps their draft while another holds the panel, and hands it in once it's back" {
  play(() => {
    (ann, bo, cy) = (joined("ann"), joined("bo"), joined("cy"))
    id = hosted_cake(ann)
    first = claim_by_page(bo, id, 2)
    first.type("Line 1", "Mine.")
    clear_by_page(ann.open_tab("/strips/{id}"), "Free", 2)
    second = claim_by_page(cy, id, 2)
    expect soon_says(first, "cy holds this panel now")
    expect first.value("Line 1") == "Mine." and first.is_disabled("Hand it in")

    second.click("Give back panel 2")
    second.click("Cancel")
    expect outline(ann, id)[1] == "held by cy"
    clear_by_page(second, "Give back", 2)
    for tab in [first, second] { expect soon_says(tab, "You don't hold this panel") }

    first.click("Claim panel 2")
    first.click("Hand it in")
    expect saved_panel(ann, id, 1) == saying("Mine.", at_the_bakery)
    expect outline(ann, id)[1] == "by bo"
  })
}

test "an address for a panel that's written, or isn't there, says so" {
  play(() => {
    ann = joined("ann")
    id = hosted(ann)
    expect ann.open_tab("/strips/{id}/panels/1").is_visible("ann has written this panel.")
    expect ann.open_tab("/strips/{id}/panels/{each(0, 7)}")
      .is_visible("This strip has no such panel.")
  })
}

// ## Face to face

// The steps on one side that have a button.
fn offered(tab: BrowserTab, side: Str) -> List<Text> {
  tab.texts(css("#{side} .change:has(button) > span:not(.token)"))
}

test "a cake can't jump to the harbor, but there's time to carry it there by panel 4" {
  play(() => {
    (id, bo, cy) = (hosted_cake(joined("ann")), joined("bo"), joined("cy"))
    reason = "3 things would have to change between panels 1 and 2, and there's only room for 1. The characters have to meet for an object to change hands."
    early = claim_by_page(bo, id, 2)
    early.click("the cake: Mrs. Pike")
    expect early.texts(css("#verdict")) == ["It doesn't fit: {reason}"]
    expect early.is_disabled("Hand it in") and early.is_visible("Face to face")
    jump = saying("Mine!", Scene { places: [0, 0, 2], holders: [2, 2] })
    expect bo.send(Server.panels.hand_in(id, 1, jump)) fails e and e.message.ends_with(reason)

    tab = claim_by_page(cy, id, 4)
    tab.click("the cake: Mrs. Pike")
    expect unexplained(tab).0.size == 3 and unexplained(tab).1.size == 3
    expect tab.texts(css(".neighbor .badge")) == ["No room to spare", "Room for 1 more"]
    expect tab.count(css(".neighbor .one-way")) == 2
    tab.type("Line 1", "Mine!")
    tab.click("Hand it in")
    expect saved_panel(cy, id, 3) == jump
  })
}

test "only the steps that can be done or undone now have a button" {
  play(() => {
    tab = claim_by_page(joined("bo"), hosted_cake(joined("ann")), 2)
    juniper = "Juniper goes from the bakery to the harbor"
    bolt = "Bolt goes from the bakery to the harbor"
    handovers: List<Text> = [
      "Mrs. Pike gets the cake from Juniper",
      "Juniper gets the umbrella from Mrs. Pike",
    ]
    expect unexplained(tab) == ([], [juniper, handovers[0], handovers[1], bolt])
    expect offered(tab, "after") == [juniper, bolt]

    tab.click(css("#after .change:nth-child(1 of .change) button"))
    expect unexplained(tab) == ([juniper], [handovers[0], handovers[1], bolt])
    expect tab.texts(css(".change button")) == ["Undo", "Do it now", "Do it now", "Do it now"]

    // She can't take back her trip until she has the cake again.
    tab.click("the cake: Mrs. Pike")
    expect unexplained(tab).0 == [juniper, handovers[0]]
      and offered(tab, "before") == [handovers[0]]
    tab.click("Undo")
    expect offered(tab, "before") == [juniper]
  })
}

test "a writer starts with the key on its way, in the hands of whoever will carry it" {
  play(() => {
    (ann, opening) = (joined("ann"), Scene { places: [0, 1, 0], holders: [0] })
    ending = Scene { places: [0, 1, 1], holders: [1] }
    expect hosted_between(ann, opening, ending, 3) fails e and e.message.contains("have to meet")
    tab = ann.open_tab("/strips/{hosted_between(ann, opening, ending, 4)}")
    expect tab.texts(css(".gap li")) == [
      "Cat gets the key from Fox",
      "Cat goes from the room to the street",
      "Robot gets the key from Cat",
    ]

    tab.click("Claim panel 2")
    start: List<Text> = ["the room", "the street", "the room", "Cat"]
    expect tab.texts(css(".choices [aria-pressed=true]")) == start
    tab.click("the key: Robot")
    tab.click("Make it fit")
    expect tab.texts(css(".choices [aria-pressed=true]")) == start
  })
}

test "a writer whose panel leaves no room to meet, after another's, keeps their claim and words" {
  play(() => {
    (bo, cy) = (joined("bo"), joined("cy"))
    id = hosted_between(joined("ann"), fox_has_it, robot_has_it, 5)
    (first, second) = (claim_by_page(bo, id, 2), claim_by_page(cy, id, 4))
    second.click("Robot: the street")
    second.click("the key: Robot")
    for tab in [first, second] {
      tab.type("Line 1", "Well?")
      expect tab.is_visible("It fits. The strip can still be finished.")
    }

    second.set_network(:late_request(2s))
    second.click("Hand it in")
    first.click("Hand it in")
    expect becomes_true(
      10s,
      () => second.has_text(
        css("body"),
        "as it is now: 3 things would have to change between panels 2 and 4, and there's only room for 2. The characters have to meet",
      ),
    )
    expect second.value("Line 1") == "Well?"
    expect outline(cy, id) == ["by ann", "by bo", "open", "held by cy", "by ann"]
  })
}
