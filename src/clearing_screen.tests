// "Take out" and "Free", on a page that stays open while the panel changes.
import test_tabs { css, role }
import server/scenarios { TestClient, wait }
import ../share/samples { at_the_bakery, sample_panel, saying }
import ./account { joined }
import ./main { play }
import ./page_helpers { clear_by_page, hosted_cake, soon_says }
import ./panels
import ./server_helpers { clearing, hosted, offers, outline, reword, saved_panel, write }

with scenarios, test_tabs

test "a panel that was written while the host's page was open is taken out at the first try" {
  play(() => {
    (ann, bo) = (joined("ann"), joined("bo"))
    id = hosted_cake(ann)
    tab = ann.open_tab("/strips/{id}")
    bo.send(Server.panels.reserve(id, 1))
    expect soon_says(tab, "bo is writing this")
    bo.send(Server.panels.hand_in(id, 1, saying("Shortcut!", at_the_bakery)))
    expect soon_says(tab, "Shortcut!")
    if each(false, true) {
      reword(bo, id, 1, "Long way!")
      expect soon_says(tab, "Long way!")
    }

    wait(each(1s, 10m))
    clear_by_page(tab, "Take out", 2)
    expect outline(ann, id)[1] == "open" and tab.is_visible("Put it back as panel 2")
  })
}

test "a panel that's reworded while the host is being asked stays, with its new words" {
  play(() => {
    (ann, bo) = (joined("ann"), joined("bo"))
    id = hosted_cake(ann)
    write(bo, id, 1, saying("Shortcut!", at_the_bakery))
    tab = ann.open_tab("/strips/{id}")
    tab.click("Take out panel 2")
    reword(bo, id, 1, "Long way!")
    wait(each(0s, 5s))
    tab.click(css("dialog button", text: "Take out"))
    expect soon_says(tab, "because this has changed since you")
    expect tab.texts(css("#panel-2 .balloon")) == ["Juniper says: Long way!"]
    expect saved_panel(ann, id, 1) == saying("Long way!", at_the_bakery)
  })
}

// What panel 2 holds. A writer is a position in the list of writers.
type Place = empty | held(by: Size) | written(by: Size, line: Text)

const places: List<Place> = [
  :empty,
  :held(0),
  :held(1),
  :written(0, "One."),
  :written(0, "Two."),
  :written(1, "One."),
]

// Has the writers turn one into the other. If they're the same, a claim is renewed.
fn change(writers: [TestClient], id: Str, from: Place, to: Place) {
  match (from, to) {
    (:held(by), :held(next)) if by == next => writers[by].send(Server.panels.renew(id, 1))
    (:written(by, _), :written(next, line)) if by == next => reword(writers[by], id, 1, line)
    (:held(by), :written(next, line)) if by == next =>
      write(writers[by], id, 1, sample_panel(0, 1, 0, line))
    (:held(by) | :written(by, _), _) => {
      writers[by].send(clearing(writers[by], id, 1))
      change(writers, id, :empty, to)
    }
    (:empty, :held(next)) => writers[next].send(Server.panels.reserve(id, 1))
    (:empty, :written(next, line)) => write(writers[next], id, 1, sample_panel(0, 1, 0, line))
    (:empty, :empty) => {}
  }
}

// The page opens on one of these, the host presses on another, and a third is there when her answer
// arrives. That last change comes while she's being asked, or else overtakes her answer.
test "a place is cleared just when it's as it was at the press, whatever it held before that" {
  set_time_limit(5m)
  play(() => {
    (ann, writers) = (joined("ann"), [joined("bo"), joined("cy")])
    (id, is_overtaken) = (hosted(ann), each(false, true))
    at_first = copy places[if is_overtaken { 0 } else { each(0..5) }]
    (at_press, at_answer) = (copy places[each(1, 3)], copy places[each(0..places.size)])
    change(writers, id, :empty, at_first)
    tab = ann.open_tab("/strips/{id}")
    change(writers, id, at_first, at_press)
    wait(5s)

    button = if at_press is :held(_) { "Free" } else { "Take out" }
    tab.click("{button} panel 2")
    if is_overtaken {
      tab.set_network(:late_request(2s))
      tab.click(css("dialog button", text: button))
    }

    change(writers, id, at_press, at_answer)
    before = (outline(ann, id), saved_panel(ann, id, 1))
    wait(5s)

    // The page drops the question by itself if the button goes.
    is_asking = tab.is_visible(css("dialog button", text: button))
    if is_asking { tab.click(css("dialog button", text: button)) }
    if at_answer == at_press {
      expect outline(ann, id)[1] == "open" and tab.texts(role(:alert)).all(it => it == "")
      expect offers(ann, id) == if at_press is :held(_) { [] } else { [1] }
    } else {
      expect (outline(ann, id), saved_panel(ann, id, 1)) == before and offers(ann, id).is_empty()
      expect tab.has_text(
        role(:alert),
        if not (is_overtaken or is_asking) {
          "This page changed before you could answer"
        } else if at_answer is :empty {
          "Panel 2 has been emptied since you saw it."
        } else {
          "this has changed since you saw it"
        },
      )
    }
  })
}

test "deleting a strip still stops once for a panel that came while the page was open" {
  play(() => {
    ann = joined("ann")
    id = hosted(ann)
    tab = ann.open_tab("/strips/{id}")
    write(joined("bo"), id, 1, sample_panel(0, 1, 0))
    wait(10m)
    for is_second_try in [false, true] {
      for press in ["Manage the strip", "Delete the strip", "Delete"] { tab.click(press) }
      expect (tab.address() == "/") == is_second_try
      wait(1s)
    }
  })
}
