// What every screen has to stand up to.
import test_tabs { BrowserTab, css }
import server/scenarios
import server/scenarios { TestClient, becomes_true }
import ../share/cast { Cast, Character, Object, Place }
import ../share/heading { Heading }
import ../share/panel { Line, Panel, Words }
import ../share/samples { at_the_bakery, fox_has_it, robot_has_it, saying }
import ../share/scene { Scene }
import ../share/setup { Pitch, Setup }
import ../share/way { Rule }
import ./account { joined }
import ./main { play }
import ./notes
import ./page_helpers { claim_by_page, hosted_cake }
import ./panels
import ./server_helpers { hosted, hosted_between, saved_panel, write }
import ./strips

with scenarios, test_tabs

// Starts a strip with everything at its limit, in words that have nowhere to break.
fn hosted_largest(host: TestClient) -> Text {
  names = ["A", "B", "C", "D"].map(letter => letter.repeat(20))
  cast = Cast {
    characters: names.map(name => Character { name, figure: :bear }),
    places: names.map(name => Place { name, backdrop: :snow }),
    objects: names[..3].map(name => Object { name, shape: :gem }),
  }

  text = "W".repeat(140)
  words = Words { caption: text, lines: List.filled(4, Line { speaker: 3, text }) }
  host.send(Server.strips.host(Pitch {
    heading: Heading { title: "W".repeat(60), premise: "W".repeat(240) },
    setup: Setup {
      length: 12,
      cast,
      opening: Panel { scene: Scene { places: [0, 1, 2, 3], holders: [0, 0, 0] }, words },
      ending: Panel { scene: Scene { places: [3, 2, 1, 0], holders: [1, 2, 3] }, words },
    },
  }))
}

test "the largest strip fits a phone's width, on every screen" {
  set_time_limit(2m)
  play(() => {
    ann = joined("ann")
    id = hosted_largest(ann)
    ann.send(Server.panels.reserve(id, 5))
    ann.send(Server.notes.add(id, "W".repeat(500)))
    tab = ann.open_tab("/host")
    tab.resize(360, 800)
    expect not tab.overflows_horizontally(css("html"))
    for path in ["", "/panels/6", "/read", "/read?format=script"] {
      tab.visit("/strips/{id}{path}")
      expect not tab.overflows_horizontally(css("html"))
    }

    tab.visit("/")
    expect not tab.overflows_horizontally(css("html"))
  })
}

// Whether all of it is in the window, and under none of the bars that stay there.
fn is_in_view(tab: BrowserTab, target: Str, height: Int) -> Bool {
  (box, top, nav) = (
    tab.bounding_box(target),
    tab.bounding_box(css(".shell > header")),
    tab.bounding_box(css("nav")),
  )
  box.y >= top.y + top.height and box.y + box.height <= F64(height) and not box.overlaps(nav)
}

test "a writer sees a new verdict, and all that they're typing, without scrolling" {
  set_time_limit(3m)
  play(() => {
    (ann, bo) = (joined("ann"), joined("bo"))
    (width, height, rule, field, is_low) = each(
      (1280, 800, Rule.face_to_face, "Line 1", true),
      (1280, 800, Rule.anywhere, "Line 1", false),
      (390, 800, Rule.face_to_face, "Line 1", true),
      (390, 800, Rule.anywhere, "Line 1", false),
      (320, 640, Rule.face_to_face, "Caption", true),
      (320, 640, Rule.face_to_face, "Caption", false),
    )

    id = hosted_between(ann, fox_has_it, robot_has_it, 5, rule)
    bo.send(Server.panels.reserve(id, 1))
    tab = bo.open_tab("/strips/{id}/panels/2")
    tab.resize(width, height)
    expect is_in_view(tab, css(".verdict-bar"), height)
    for _ in 0..3 { tab.click("Add a line") }
    text = "Well, what now? ".repeat(9)
    tab.type(field, text[..100])
    shorter = tab.bounding_box(field).height
    tab.type(field, text[..140])
    expect not tab.bounding_box(field).overlaps(tab.bounding_box(css(".verdict-bar")))

    // The bar is about to grow, so try it with the field just above it too.
    (box, bar) = (tab.bounding_box(field), tab.bounding_box(css(".verdict-bar")))
    if is_low {
      tab.scroll_by(css("html"), 0.0, box.y + box.height + 2.0 - bar.y)
    }

    if rule is :face_to_face {
      write(ann, id, 3, saying("Ha!", robot_has_it))
    } else {
      write(ann, id, 2, saying("Ha!", Scene { places: [1, 1], holders: [1] }))
    }

    expect becomes_true(3s, () => tab.has_text(css("#verdict"), "It doesn't fit"))
    expect tab.is_disabled("Hand it in") and tab.is_focused(field)
    for target in [css("#verdict"), "Hand it in", field] { expect is_in_view(tab, target, height) }
    expect not tab.bounding_box(field).overlaps(tab.bounding_box(css(".verdict-bar")))
    expect tab.bounding_box(field).height > shorter and not tab.overflows_horizontally(field)

    for distance in [-5000.0, 5000.0] {
      tab.scroll_by(css("html"), 0.0, distance)
      expect is_in_view(tab, css(".verdict-bar"), height)
    }
  })
}

// Whether it's in view, and not under the verdict.
fn is_clear(tab: BrowserTab, target: Str, height: Int) -> Bool {
  is_in_view(tab, target, height)
    and not tab.bounding_box(target).overlaps(tab.bounding_box(css(".verdict-bar")))
}

test "a writer sees what they type in a short window, and can hand it in" {
  set_time_limit(3m)
  play(() => {
    (id, bo) = (hosted_cake(joined("ann")), joined("bo"))
    (width, height) = each((480, 237), (320, 256), (390, 800), (1280, 900))
    tab = claim_by_page(bo, id, 2)
    tab.click("the umbrella: Juniper")
    tab.resize(width, height)
    tab.type("Line 1", "Hello there")
    expect is_clear(tab, "Line 1", height)
    if height >= 800 { expect is_in_view(tab, css(".verdict-bar"), height) }

    tab.click("Make it fit")
    tab.click("Hand it in")
    expect saved_panel(bo, id, 1) == saying("Hello there", at_the_bakery)
  })
}

// Opens the editor with its longest verdict.
fn misfitting(writer: TestClient) -> BrowserTab {
  tab = claim_by_page(writer, hosted_cake(writer), 2)
  tab.click("the umbrella: Juniper")
  tab
}

test "in a window of any size the field is clear, and so is the verdict if there's room for both" {
  set_time_limit(5m)
  play(() => {
    (tab, width) = (misfitting(joined("bo")), each(280, 320, 427, 568, 640, 768, 800, 1280))
    tab.paste("Line 1", "Well, what now? ".repeat(5))
    for height in [230, 256, 300, 320, 375, 432, 480, 576, 800] {
      tab.resize(width, height)
      for distance in [-5000.0, 5000.0] {
        tab.scroll_by(css("html"), 0.0, distance)
        tab.press(if distance < 0.0 { "x" } else { "backspace" })
        expect is_clear(tab, "Line 1", height)
      }

      // This leaves room for the top and bottom bars, and a full field with a message under it.
      bar = css(".verdict-bar")
      if F64(height) > tab.bounding_box(bar).height + 330.0 { expect is_in_view(tab, bar, height) }
    }
  })
}

test "in a short window, each control is in view when it's reached, and so is each message" {
  set_time_limit(5m)
  play(() => {
    (tab, (width, height)) = (misfitting(joined("bo")), each((480, 237), (320, 256), (640, 320)))
    tab.resize(width, height)
    tab.focus("Juniper: the bakery")
    while not tab.is_focused("Make it fit") {
      expect is_clear(tab, css("#editor :focus"), height)
      tab.press("tab")
    }

    expect is_in_view(tab, "Make it fit", height)
    tab.press("enter")
    tab.click("Hand it in")
    refusal = css("#editor > *", text: "Add a line of dialogue or a caption first.")
    expect is_clear(tab, refusal, height)
    tab.paste("Line 1", "abcdefghi ".repeat(16))
    expect is_clear(tab, "Line 1", height) and is_clear(tab, css(".field-error"), height)
  })
}

test "a refusal is in view too, wherever the writer had scrolled to" {
  set_time_limit(2m)
  play(() => {
    bo = joined("bo")
    id = hosted(bo)
    bo.send(Server.panels.reserve(id, 1))
    tab = bo.open_tab("/strips/{id}/panels/2")
    tab.resize(each(1280, 390), 800)
    tab.click("Hand it in")
    refusal = css("#editor > *", text: "Add a line of dialogue or a caption first.")
    expect is_in_view(tab, refusal, 800)
    expect not tab.bounding_box(refusal).overlaps(tab.bounding_box("Hand it in"))
  })
}

test "no screen panics or hangs, whatever is pressed" {
  set_time_limit(2m)
  play(() => {
    ann = joined("ann")
    id = hosted(ann)
    ann.send(Server.panels.reserve(id, 2))
    ann.open_tab(each("/host", "/strips/{id}", "/strips/{id}/panels/3")).run_random_steps(60)
  })
}

// Opens a screen on which each list has several rows.
fn with_rows(writer: TestClient, is_hosting: Bool) -> BrowserTab {
  if is_hosting {
    tab = writer.open_tab("/host")
    for part in ["character", "place", "object"] {
      for _ in 0..2 { tab.click("Another {part}") }
    }

    return tab
  }

  id = hosted(writer)
  writer.send(Server.panels.reserve(id, 2))
  tab = writer.open_tab("/strips/{id}/panels/3")
  for _ in 0..2 { tab.click("Add a line") }
  tab
}

test "a button that removes its row takes just that row on a double click" {
  set_time_limit(2m)
  play(() => {
    (is_hosting, rows) = each(
      (true, "[aria-label=Characters] .member"),
      (true, "[aria-label=Places] .member"),
      (true, "[aria-label=Objects] .member"),
      (false, ".line"),
      (false, "#after .change"),
      (false, "#before .change"),
    )

    tab = with_rows(joined("ann"), is_hosting)
    if rows == "#before .change" {
      for choice in ["Fox: the quay", "Owl: the den", "the key: Owl"] { tab.click(choice) }
    }

    count = tab.count(css(rows))
    tab.double_click(css("{rows}:nth-child(1 of {rows}) > button.ghost"))
    expect count >= 3 and tab.count(css(rows)) == count - 1
  })
}
