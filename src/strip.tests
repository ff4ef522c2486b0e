// These break each part of a Strip's `where` on purpose, as a faulty mutation might.
import ../share/panel { Line }
import ../share/samples { sample_panel, sample_setup }

// Whether the sample strip, at five panels, could be saved with these as its second and third.
fn may_have(second: Slot, third: Slot, rule: Rule = :anywhere) -> Bool {
  strip = Strip("ann", Heading { title: "The Key" }, sample_setup(length: 5))
  is_sound(rule, strip.cast, [strip.slots[0], second, third, :empty, strip.slots[4]])
}

fn written(fox: Size, owl: Size, holder: Size) -> Slot {
  :written(written_by("bo", sample_panel(fox, owl, holder)))
}

fn held(writer_id: Str) -> Slot { :held(Hold { writer_id, until: Moment.epoch() }) }

test "two panels in a row can't be two changes apart" {
  expect may_have(written(1, 1, 0), written(1, 2, 0))
  expect not may_have(written(1, 1, 0), written(0, 2, 0))
}

test "a panel can't leave too much for the panels after it" {
  expect may_have(written(0, 1, 0), :empty)
  expect not may_have(:empty, written(0, 1, 0))
}

test "an object can't jump between places, if the strip is face to face" {
  expect may_have(written(0, 1, 1), :empty, rule: :anywhere)
  expect not may_have(written(0, 1, 1), :empty, rule: :face_to_face)
  expect may_have(written(1, 1, 0), written(1, 1, 1), rule: :face_to_face)
}

test "an object can't be held by someone who isn't in the cast" {
  expect may_have(written(0, 1, 1), :empty)
  expect not may_have(written(0, 1, 2), :empty)
}

test "a writer can't hold two panels" {
  expect may_have(held("bo"), held("cy"))
  expect not may_have(held("bo"), held("bo"))
}

test "a panel between the ends needs words, but the ends don't" {
  strip = Strip("ann", Heading { title: "The Key" }, sample_setup(length: 4))
  var slots: List<Slot> = [strip.slots[0], written(1, 1, 0), written(1, 2, 0), strip.slots[3]]
  position = each(0..4)
  (words, has_words) = each(
    (Words { caption: "Later." }, true),
    (Words { lines: [Line { speaker: 0 }, Line { speaker: 1, text: "Who?" }] }, true),
    (Words { caption: "\u{200b}" }, true),  // An earlier build could have saved this.
    (Words {}, false),
    (Words { caption: " ", lines: [Line { speaker: 0, text: "\u{3000}" }] }, false),
  )

  scene = slots[position].scene() else panic("every panel is written")
  slots[position] = :written(Written { writer_id: "bo", panel: Panel { scene, words } })
  expect is_sound(strip.rule, strip.cast, slots) == (has_words or position is 0 | 3)
}

test "a panel from an earlier build is put back untidied, but only if some of its words can be seen" {
  var strip = Strip("ann", Heading { title: "The Key" }, sample_setup())
  var kept = Written { writer_id: "bo", panel: sample_panel(0, 1, 0, "\u{200e}") }
  expect strip.put_back(1, kept, Moment.epoch()) fails e
    and e.message == "That panel has no words that can be seen, so it can't be put back."

  kept.panel.words.caption = "Later."
  strip.put_back(1, kept, Moment.epoch())
  expect strip.slots[1] == :written(kept)
}
