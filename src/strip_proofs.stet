// What's true of every Strip, in SPEC.md's words. These read the slots for themselves, so a slip
// in `is_sound`, or in anything that it calls, can't go unnoticed.
part of strip

pub proof fn no_object_is_in_two_places(strip: Strip, position: Size, object: Size) {
  require position < strip.slots.size, object < strip.cast.objects.size

  spec characters = range_list(0, strip.cast.characters.size)
  spec places = range_list(0, strip.cast.places.size)
  claim if strip.slots[position] is :written(written) {
    scene = written.panel.scene
    characters.count(character => scene.holders.get(object) == character) == 1
      and places.count(place => scene.places.get(scene.holders[object]) == place) == 1
  }
}

// So a panel can always be drawn, and what's unexplained can always be put into words.
pub proof fn panels_name_only_the_cast(strip: Strip, position: Size) {
  require position < strip.slots.size

  spec cast = strip.cast
  claim if strip.slots[position] is :written(written) {
    Panel { scene, words } = written.panel
    scene.places.size == cast.characters.size
      and scene.holders.size == cast.objects.size
      and (every place in scene.places { place < cast.places.size })
      and (every holder in scene.holders { holder < cast.characters.size })
      and every line in words.lines { line.speaker < cast.characters.size }
  }
}

pub proof fn one_change_between_neighbors(strip: Strip, position: Size) {
  require position + 1 < strip.slots.size
  claim if strip.slots[position] is :written(one) and strip.slots[position + 1] is :written(next) {
    one.panel.scene.may_lead_to(next.panel.scene)
  }

  if strip.slots[position] is :written(one) and strip.slots[position + 1] is :written(next) {
    one_panel_apart(strip.rule, one.panel.scene, next.panel.scene)
  }
}

pub proof fn handovers_are_face_to_face(strip: Strip, position: Size, object: Size) {
  require strip.rule is :face_to_face
  require position + 1 < strip.slots.size, object < strip.cast.objects.size
  claim if strip.slots[position] is :written(one) and strip.slots[position + 1] is :written(next) {
    (before, after) = (one.panel.scene, next.panel.scene)
    (giver, taker) = (before.holders[object], after.holders[object])
    giver == taker
      or (before.places[giver] == before.places[taker] and after.places == before.places)
  }

  if strip.slots[position] is :written(one) and strip.slots[position + 1] is :written(next) {
    one_panel_apart(strip.rule, one.panel.scene, next.panel.scene)
  }
}

pub proof fn nobody_holds_two_panels(strip: Strip, one: Size, other: Size) {
  require one < other < strip.slots.size
  claim if strip.slots[one] is :held(first) and strip.slots[other] is :held(second) {
    first.writer_id != second.writer_id
  }
}

pub proof fn only_the_ends_are_silent(strip: Strip, position: Size) {
  require 0 < position < strip.slots.size - 1
  claim if strip.slots[position] is :written(written) {
    words = written.panel.words
    words.caption != "" or any line in words.lines { line.text != "" }
  }
}

// A writer has a full half hour before a rival can take their panel, and can't keep one waiting for
// longer than that without working on it.
pub proof fn a_rival_waits_30_minutes(
  strip: Strip,
  position: Size,
  writer_id: Str,
  rival_id: Str,
  now: Moment,
  later: Moment,
) {
  require rival_id != writer_id, strip.held_by(rival_id) is none

  claim if after_holding(strip, writer_id, position, now) is some(claimed) {
    (after_holding(claimed, rival_id, position, later) is none) == (later < now + 30m)
  }
}

// This is none if the claim is refused.
spec fn after_holding(strip: Strip, writer_id: Str, position: Size, now: Moment) -> Strip? {
  var claimed = copy strip
  claimed.hold(writer_id, position, now) catch _ { return none }
  claimed
}

// Someone who takes out the wrong panel loses nothing, if they put it back before anything else
// changes.
pub proof fn putting_back_undoes_taking_out(
  strip: Strip,
  position: Size,
  written: Written,
  now: Moment,
) {
  require 0 < position < strip.slots.size - 1, strip.slots[position] == :written(written)
  require not written.panel.words.is_silent()
  claim after_clearing(strip, position) is some(emptied)
    and after_putting_back(emptied, position, written, now) == strip
}

// Each of these is none if it's refused.
fn after_clearing(strip: Strip, position: Size) -> Strip? {
  require position < strip.slots.size

  var emptied = copy strip
  emptied.clear(position) catch _ { return none }
  emptied
}

fn after_putting_back(strip: Strip, position: Size, written: Written, now: Moment) -> Strip? {
  var restored = copy strip
  restored.put_back(position, written, now) catch _ { return none }
  restored
}
