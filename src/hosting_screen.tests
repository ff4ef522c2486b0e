// The screen where a host sets up a strip.
import test_tabs { BrowserTab, css }
import server/scenarios { wait }
import ../share/cast { Character, Object, Place }
import ../share/scene { Scene }
import ./account { joined }
import ./main { play }
import ./page_helpers { open_idea, strip_id }
import ./strips

with scenarios, test_tabs

fn choose(tab: BrowserTab, end: Str, choice: Str) {
  tab.click(css("#{end} [aria-label='{choice}']"))
}

test "a host sets the cast, the ends and the length, and the strip has just those" {
  play(() => {
    ann = joined("ann")
    tab = ann.open_tab("/")
    tab.click("Host a strip")
    tab.type("Title", "Lost Property")
    tab.click("Another character")
    tab.type("Character 3", "Wanda")
    tab.click("Drawing for character 3")
    tab.click("ghost")
    choose(tab, "ending", "Wanda: the street")
    choose(tab, "ending", "the key: Wanda")
    tab.type(css("#opening [aria-label=Caption]"), "Monday.")
    tab.type(css("[type=range]"), "7")
    tab.click("Face to face")
    expect tab.texts(css(".gap li")) == [
      "Fox goes from the room to the street",
      "Robot goes from the street to the room",
      "Wanda goes from the room to the street",
      "Wanda gets the key from Fox",
    ]
    expect tab.is_visible("Room for 2 more")
    expect tab.is_visible("It can be bridged, with 5 panels for the writers to fill.")
    tab.click("Start the strip")

    strip = ann.send(Server.strips.get(strip_id(tab)))
    expect strip.heading.title == "Lost Property" and strip.slots.size == 7
    expect strip.rule is :anywhere
    expect strip.cast.characters[2] == Character { name: "Wanda", figure: :ghost }
    expect strip.slots[0].status is :written(first)
      and first.panel.scene == Scene { places: [0, 1, 0], holders: [0] }
      and first.panel.words.caption == "Monday."
    expect strip.slots[6].status is :written(last)
      and last.panel.scene == Scene { places: [1, 0, 1], holders: [2] }
  })
}

test "a place or an object takes the name and the drawing that it's given, and no other does" {
  play(() => {
    ann = joined("ann")
    tab = open_idea(ann, "The Cake That Went to Sea")
    tab.type("Place 2", "the slope")
    tab.type("Object 2", "the trout")
    for press in ["Drawing for place 2", "snow", "Drawing for object 2", "fish"] {
      tab.click(press)
    }

    tab.click("Start the strip")
    cast = copy ann.send(Server.strips.get(strip_id(tab))).cast
    expect cast.places == [
      Place { name: "the bakery", backdrop: :room },
      Place { name: "the slope", backdrop: :snow },
      Place { name: "the harbor", backdrop: :harbor },
    ]
    expect cast.objects
      == [Object { name: "the cake", shape: :cake }, Object { name: "the trout", shape: :fish }]
  })
}

test "a host is told why a strip can't start" {
  play(() => {
    tab = joined("ann").open_tab("/host")
    tab.type(css("[type=range]"), "3")
    expect tab.is_visible("1 too many") and tab.is_disabled("Start the strip")
    choose(tab, "ending", "the key: Fox")
    tab.type("Character 2", "fox")
    expect tab.texts(css("#verdict")) == ["Two characters are called “fox”."]
    tab.type("Character 2", "Owl")
    tab.type("Title", " ")
    tab.click("Start the strip")
    expect tab.is_visible("Give it a title of up to 60 characters.") and tab.address() == "/host"
  })
}

test "a host is told how many panels it takes to meet, and can turn the rule off" {
  play(() => {
    tab = joined("ann").open_tab("/host")
    expect tab.is_checked("Face to face")
    tab.type("Title", "The Key")
    choose(tab, "ending", "Fox: the room")
    choose(tab, "ending", "Robot: the street")
    tab.type(css("[type=range]"), "3")
    expect tab.is_disabled("Start the strip")
      and tab.texts(css("#verdict")) == [
        "3 things would have to change between panels 1 and 3, and there's only room for 2. The characters have to meet for an object to change hands. 4 panels would do. Add panels, or bring the ending closer to the opening.",
      ]

    is_on = each(true, false)
    if is_on { tab.type(css("[type=range]"), "4") } else { tab.click("Face to face") }
    wait(2s)
    tab.reload()
    expect tab.is_checked("Face to face") == is_on
    expect_the_key_listed(tab, is_on)
    tab.click("Start the strip")
    expect_the_key_listed(tab, is_on)
    expect tab.texts(css("#rule .badge")) == if is_on { ["Face to face"] } else { [] }
  })
}

fn expect_the_key_listed(tab: BrowserTab, is_face_to_face: Bool) {
  if is_face_to_face {
    expect tab.texts(css(".gap li")) == [
      "Robot goes from the street to the room",
      "Robot gets the key from Fox",
      "Robot goes from the room to the street",
    ]
    expect tab.is_visible("No room to spare")
  } else {
    expect tab.texts(css(".gap li")) == ["Robot gets the key from Fox"]
  }

  expect tab.is_visible("This is only one way. Writers may take any that fits.") == is_face_to_face
}

test "a cast can't grow or shrink past its limits, and lasts through a reload" {
  play(() => {
    tab = joined("ann").open_tab("/host")
    expect tab.is_disabled("Remove place 1")
    tab.click("Another place")
    tab.click("Another place")
    expect not tab.is_visible("Another place")
    tab.click("Remove place 1")
    wait(2s)
    tab.reload()
    expect [1, 2, 3].map(n => tab.value("Place {n}")) == ["the street", "the forest", "the harbor"]
    expect tab.attribute(css("#opening .set"), "aria-label")
      == "the street: Fox (with the key), Robot"
  })
}

test "an idea fills in the form, and asks before it replaces anything" {
  play(() => {
    tab = open_idea(joined("ann"), "One Last Gig")
    expect tab.value("Character 1") == "Clover"
    tab.click("Start from an idea")
    tab.click("Uneasy Lies the Head")
    expect tab.value("Title") == "One Last Gig"
    tab.click("Replace")
    tab.click("Start the strip")
    expect tab.texts(css("h1")) == ["Uneasy Lies the Head"] and tab.is_visible("Face to face")
    expect tab.texts(css("#progress")) == ["Hosted by ann · 2 of 7 panels written"]
  })
}

test "an idea asks before it replaces a premise" {
  play(() => {
    tab = joined("ann").open_tab("/host")
    tab.type("Premise", "Nobody has seen the key since Monday.")
    tab.click("Start from an idea")
    tab.click("One Last Gig")
    expect tab.is_visible("Replace what you have so far?")
  })
}

test "a host is asked before a character's lines go with them" {
  play(() => {
    tab = joined("ann").open_tab("/host")
    tab.click("Another character")
    tab.click(css("#ending .add"))
    tab.type("Line 1", "I knew it all along.")
    tab.click("Remove character 1")
    expect tab.is_visible("Remove Fox?")
    is_sure = each(true, false)
    tab.click(if is_sure { "Remove" } else { "Cancel" })
    expect tab.value("Character 1") == if is_sure { "Robot" } else { "Fox" }
    expect tab.count(css(".line")) == if is_sure { 0 } else { 1 }
  })
}

test "no press drops what's typed elsewhere in the form, unless the host has agreed" {
  set_time_limit(5m)
  play(() => {
    tab = joined("ann").open_tab("/host")
    field = each(
      ".heading-fields input",
      ".heading-fields textarea",
      "[aria-label='Character 2']",
      "[aria-label='Place 1']",
      "[aria-label='Object 1']",
      "#opening [aria-label=Caption]",
      "#ending [aria-label=Caption]",
      "#opening .line textarea",
      "#ending .line textarea",
    )

    if field.ends_with(".line textarea") { tab.click(css(field.replace(".line textarea", ".add"))) }
    tab.type(css(field), "Precious")
    if each(false, true) {
      wait(2s)
      tab.reload()
    }

    presses = each(
      ["Start from an idea", "One Last Gig"],
      ["Another character", "Remove character 1"],
      ["Another place", "Remove place 2"],
      ["Another object", "Remove object 2"],
    )

    for press in presses { tab.click(press) }
    if tab.is_visible("Cancel") { tab.click("Cancel") }
    expect tab.screen().contains("\"Precious\"")
  })
}

test "a double click on Remove takes one character" {
  play(() => {
    tab = joined("ann").open_tab("/host")
    tab.click("Another character")
    tab.click("Another character")
    tab.double_click("Remove character 1")
    expect tab.value("Character 1") == "Robot"
  })
}
