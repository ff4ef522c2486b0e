// What every screen has to stand up to.
import test_tabs { BrowserTab, css }
import server/scenarios
import server/scenarios { TestClient }
import ../share/cast { Cast, Character, Object, Place }
import ../share/heading { Heading }
import ../share/panel { Line, Panel, Words }
import ../share/scene { Scene }
import ../share/setup { Pitch, Setup }
import ./account { joined }
import ./main { play }
import ./notes
import ./panels
import ./strips
import ./strips { hosted }

with scenarios, test_tabs

// Starts a strip with everything at its limit, in words that have nowhere to break.
fn hosted_largest(host: TestClient) -> Text {
  names = ["A", "B", "C", "D"].map(letter => letter.repeat(20))
  cast = Cast {
    characters: names.map(name => Character { name, figure: :bear }),
    places: names.map(name => Place { name, backdrop: :snow }),
    objects: names[..3].map(name => Object { name, shape: :gem }),
  }

  text = "W".repeat(140)
  words = Words { caption: text, lines: List.filled(4, Line { speaker: 3, text }) }
  host.send(Server.strips.host(Pitch {
    heading: Heading { title: "W".repeat(60), premise: "W".repeat(240) },
    setup: Setup {
      length: 12,
      cast,
      opening: Panel { scene: Scene { places: [0, 1, 2, 3], holders: [0, 0, 0] }, words },
      ending: Panel { scene: Scene { places: [3, 2, 1, 0], holders: [1, 2, 3] }, words },
    },
  }))
}

test "the largest strip fits a phone's width, on every screen" {
  set_time_limit(2m)
  play(() => {
    ann = joined("ann")
    id = hosted_largest(ann)
    ann.send(Server.panels.reserve(id, 5))
    ann.send(Server.notes.add(id, "W".repeat(500)))
    tab = ann.open_tab("/host")
    tab.resize(360, 800)
    expect not tab.overflows_horizontally(css("html"))
    for path in ["", "/panels/6", "/read", "/read?format=script"] {
      tab.visit("/strips/{id}{path}")
      expect not tab.overflows_horizontally(css("html"))
    }

    tab.visit("/")
    expect not tab.overflows_horizontally(css("html"))
  })
}

test "no screen panics or hangs, whatever is pressed" {
  set_time_limit(2m)
  play(() => {
    ann = joined("ann")
    id = hosted(ann)
    ann.send(Server.panels.reserve(id, 2))
    ann.open_tab(each("/host", "/strips/{id}", "/strips/{id}/panels/3")).run_random_steps(60)
  })
}

// Opens a screen on which each list has several rows.
fn with_rows(writer: TestClient, is_hosting: Bool) -> BrowserTab {
  if is_hosting {
    tab = writer.open_tab("/host")
    for part in ["character", "place", "object"] {
      for _ in 0..2 { tab.click("Another {part}") }
    }

    return tab
  }

  id = hosted(writer)
  writer.send(Server.panels.reserve(id, 2))
  tab = writer.open_tab("/strips/{id}/panels/3")
  for _ in 0..2 { tab.click("Add a line") }
  tab
}

test "a button that removes its row takes just that row on a double click" {
  set_time_limit(2m)
  play(() => {
    (is_hosting, rows) = each(
      (true, "[aria-label=Characters] .member"),
      (true, "[aria-label=Places] .member"),
      (true, "[aria-label=Objects] .member"),
      (false, ".line"),
      (false, "#after .change"),
      (false, "#before .change"),
    )

    tab = with_rows(joined("ann"), is_hosting)
    if rows == "#before .change" {
      for choice in ["Fox: the quay", "Owl: the den", "the key: Owl"] { tab.click(choice) }
    }

    count = tab.count(css(rows))
    tab.double_click(css("{rows}:nth-child(1 of {rows}) > button.ghost"))
    expect count >= 3 and tab.count(css(rows)) == count - 1
  })
}
