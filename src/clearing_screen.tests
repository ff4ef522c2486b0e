// "Take out" and "Free", on a page that stays open while the panel changes.
import calls { Edit }
import test_tabs { css }
import server/scenarios { TestClient, wait }
import ../share/scene { Scene }
import ./account { joined }
import ./face_to_face { saying }
import ./main { play }
import ./panels
import ./panels { write }
import ./putting_back_screen { soon_says, take_out_by_page }
import ./strips { outline }
import ./writing_screen { hosted_cake, saved_panel }

with scenarios, test_tabs

const at_the_bakery = Scene { places: [0, 0, 2], holders: [0, 2] }

fn reword(writer: TestClient, id: Str, line: Str) {
  was = saved_panel(writer, id, 1) else panic("it's written")
  _ = writer.send(Server.panels.reword(id, 1, Edit.of(was.words, saying(line, was.scene).words)))
}

test "a panel that was written while the host's page was open is taken out at the first try" {
  play(() => {
    (ann, bo) = (joined("ann"), joined("bo"))
    id = hosted_cake(ann)
    tab = ann.open_tab("/strips/{id}")
    bo.send(Server.panels.reserve(id, 1))
    expect soon_says(tab, "bo is writing this")
    bo.send(Server.panels.hand_in(id, 1, saying("Shortcut!", at_the_bakery)))
    expect soon_says(tab, "Shortcut!")
    if each(false, true) {
      reword(bo, id, "Long way!")
      expect soon_says(tab, "Long way!")
    }

    wait(each(1s, 10m))
    take_out_by_page(tab)
    expect outline(ann, id)[1] == "open" and tab.is_visible("Put it back as panel 2")
  })
}

test "a panel that's reworded while the host is being asked stays, with its new words" {
  play(() => {
    (ann, bo) = (joined("ann"), joined("bo"))
    id = hosted_cake(ann)
    write(bo, id, 1, saying("Shortcut!", at_the_bakery))
    tab = ann.open_tab("/strips/{id}")
    tab.click("Take out panel 2")
    reword(bo, id, "Long way!")
    wait(each(0s, 5s))
    tab.click(css("dialog button", text: "Take out"))
    expect soon_says(tab, "because this has changed since you")
    expect tab.texts(css("#panel-2 .balloon")) == ["Juniper says: Long way!"]
    expect saved_panel(ann, id, 1) == saying("Long way!", at_the_bakery)
  })
}
