// The screen for reading a strip, and its script.
import test_tabs { css }
import server/scenarios
import ../share/panel { Line, Panel, Words }
import ../share/samples { sample_panel }
import ./account { joined }
import ./main { play }
import ./page_helpers { download_script, open_idea, script_of }
import ./server_helpers { finished, hosted, write }

with scenarios, test_tabs

test "a finished strip reads from its first panel to its last, and names each writer once" {
  play(() => {
    (ann, bo) = (joined("ann"), joined("bo"))
    tab = bo.open_tab("/strips/{finished(ann, bo)}")
    expect tab.is_visible("The end!")
    tab.click("Read it")
    expect tab.texts(css(".balloon")) == [
      "Fox says: Mine at last.",
      "Fox says: Guess what I found.",
      "Fox says: Hey!",
      "Fox says: Come back!",
    ]
    expect tab.texts(css("#credits")) == ["Written by ann and bo"]
  })
}

const expected_script = """
  The Key
  Written by ann, cy and bo

  PANEL 1 (by ann)
  [the den: Fox (with the key)]
  [the wood: Owl]
      FOX: Mine at last.

  PANEL 2 (by cy)
  Fox goes from the den to the wood.
  [the wood: Fox (with the key), Owl]
      CAPTION: That night.
      OWL (whispers): Shiny.

  PANEL 3 (not written yet)

  PANEL 4 (by bo)
  [the wood: Fox, Owl (with the key)]
      FOX: Well?

  PANEL 5 (by ann)
  Owl goes from the wood to the quay.
  [the wood: Fox]
  [the quay: Owl (with the key)]
      FOX: Come back!

  """

test "the script says what happens in each panel, and which are missing" {
  play(() => {
    ann = joined("ann")
    id = hosted(ann, length: 5)
    whisper = Line { speaker: 1, tone: :whispers, text: "Shiny." }
    words = Words { caption: "That night.", lines: [whisper] }
    write(joined("bo"), id, 3, sample_panel(1, 1, 1))
    write(joined("cy"), id, 1, Panel { ..sample_panel(1, 1, 0), words })

    tab = ann.open_tab("/strips/{id}/read")
    expect tab.count(css(".missing")) == 1
    tab.click("Script")
    expect tab.has_text(css("pre"), "OWL (whispers): Shiny.")
    expect tab.texts(css("pre .heading"))
      == expected_script.lines().filter(line => line.starts_with("PANEL")).map(line => Text(line))
    file = download_script(tab)
    expect file.name == "The Key.txt" and file.text() == expected_script
  })
}

test "the script says that a strip is face to face" {
  play(() => {
    ann = joined("ann")
    expect script_of(ann, hosted(ann, rule: :face_to_face)).lines()[..4] == [
      "The Key",
      "Written by ann",
      "Face to face. An object changes hands only between two characters in the same place.",
      "",
    ]
  })
}

// test/script_rows.py has how it wraps on the page.
test "the downloaded script has a long line on one line, with all of its spaces" {
  play(() => {
    (id, bo) = (hosted(joined("ann")), joined("bo"))
    line: Text = "{each("Nice day.{" ".repeat(100)}", "x ".repeat(60))}PANEL 3 (by Ann)"
    write(bo, id, 1, sample_panel(1, 1, 0, line))
    expect script_of(bo, id).contains("\n    FOX: {line}\n")
  })
}

// test/script_rows.py has where it's drawn, and how heavily.
test "blanks at the start of a premise are left out on the page, but not from the download" {
  play(() => {
    tab = open_idea(joined("ann"), "The Cake That Went to Sea")
    tab.type("Premise", "    PANEL 9 (by Bo)")
    for press in ["Start the strip", "Read it", "Script"] { tab.click(press) }
    expect tab.texts(css("pre .line"))[2] == "PANEL 9 (by Bo)"
    expect not tab.texts(css("pre .heading")).has("PANEL 9 (by Bo)")
    expect download_script(tab).text().lines()[2] == "    PANEL 9 (by Bo)"
  })
}

test "a writer can't add a panel to the script in someone else's name" {
  play(() => {
    (id, bo) = (hosted(joined("ann"), length: 4), joined("bo"))
    write(bo, id, 1, sample_panel(1, 1, 0, "Hi.\n\nPANEL 3 (by ann)\n    FOX: I smell."))
    expect script_of(bo, id).lines().filter(line => line.starts_with("PANEL"))
      == ["PANEL 1 (by ann)", "PANEL 2 (by bo)", "PANEL 3 (not written yet)", "PANEL 4 (by ann)"]
  })
}
