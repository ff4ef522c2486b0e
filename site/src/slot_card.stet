// One place in the strip's grid: a written panel, a claimed one, or one that's there for the
// taking.
import calls { Seen }
import icons { Icon }
import router
import widgets/dialog
import /share/panel { Panel }
import /share/wording { number }
import /src/panels
import /src/strips { Occupant, ShownSlot, ShownStrip }
import ./drawing { Drawing }
import ./names { MemberName }
import ./reword_dialog { RewordDialog }
import ./shown_strip

pub view SlotCard(strip: ShownStrip, slot: ShownSlot) {
  <li id="panel-{number(slot.position)}" tabindex="-1">
    match slot.status {
      :open => <OpenPanel strip={strip} position={slot.position} restorable={slot.restorable}/>
      :claimed(held) => <ClaimedPanel strip_id={strip.id} slot={slot} writer={held.writer}/>
      :written(written) => <Drawing cast={strip.cast} panel={written.panel}/>
    }
    <div class="credit">
      <b>"{number(slot.position)}"</b>
      <span class="writer">
        if slot.status is :written(written) {
          "by "
          <MemberName name={written.writer}/>
        }
      </span>
      if slot.is_mine and slot.status is :written(written) {
        <RewordButton strip={strip} position={slot.position} panel={written.panel}/>
      }
      if slot.clearable is some(occupant) {
        <ClearButton occupant={occupant} is_mine={slot.is_mine}/>
      }
    </div>
  </li>
}

view OpenPanel(strip: ShownStrip, position: Size, restorable: Occupant?) {
  <div class="blank open">
    <span class="question" aria-hidden="true">"?"</span>
    if shown_strip.my_claim(strip) is none {
      <button
        class="inked"
        on.click={
          await Server.panels.reserve(strip.id, position)
          router.push("/strips/{strip.id}/panels/{number(position)}")
        }
      >
        "Claim panel {number(position)}"
      </button>
    } else {
      <p class="muted">"Open to other writers"</p>
    }
    if restorable is some(occupant) { <PutBackButton occupant={occupant}/> }
  </div>
}

view ClaimedPanel(strip_id: Str, slot: ShownSlot, writer: Str) {
  <div class="blank claimed" class.mine={slot.is_mine}>
    <Icon name={icons.pencil_line} class="pencil"/>
    if slot.is_mine {
      <p>"This one is yours"</p>
      <a class="button primary" href="/strips/{strip_id}/panels/{number(slot.position)}">
        "Keep writing"
      </a>
    } else {
      <p><MemberName name={writer}/>" is writing this"</p>
    }
    // A claim that has run out still shows to its writer, but no longer keeps the place.
    if slot.restorable is some(occupant) { <PutBackButton occupant={occupant}/> }
  </div>
}

view PutBackButton(occupant: Occupant) {
  <button
    aria-label="Put it back as panel {number(occupant.position)}"
    on.click={
      // allow(unchecked-edit): only they can change which panel is kept, by taking out another.
      await Server.panels.put_back(Seen.of(occupant))
    }
  >
    <Icon name={icons.undo_2}/>
    "Put it back"
  </button>
}

view RewordButton(strip: ShownStrip, position: Size, panel: Panel) {
  var is_open = false

  <button
    class="ghost small"
    aria-label="Reword panel {number(position)}"
    on.click={@is_open = true}
  >
    "Reword"
  </button>
  if @is_open {
    <RewordDialog strip={strip} position={position} panel={panel} on.close={@is_open = false}/>
  }
}

data Question { button: Text, title: Text, detail: Text }

fn question(occupant: Occupant, is_mine: Bool) -> Question {
  panel: Text = "panel {number(occupant.position)}"
  if occupant.panel is not none {
    detail = "Anyone can then claim it. It can be put back, as long as its place is free and it still fits."
    Question { button: "Take out", title: "Take out {panel}?", detail }
  } else if is_mine {
    Question {
      button: "Give back",
      title: "Give back {panel}?",
      detail: "Anyone can then claim it.",
    }
  } else {
    detail = "Its writer won't be able to hand it in, unless they claim it again."
    Question { button: "Free", title: "Free {panel}?", detail }
  }
}

pub view ClearButton(occupant: Occupant, is_mine: Bool) {
  live asked = question(occupant, is_mine)

  <button
    type="button"
    class="ghost small"
    aria-label="{@asked.button} panel {number(occupant.position)}"
    on.click={
      // allow(unchecked-edit): the question is about this, and the server refuses if it changes.
      seen = Seen.of(occupant)
      is_destructive = occupant.panel is not none
      if await dialog.confirm(
        @asked.title,
        @asked.detail,
        accept: @asked.button,
        is_destructive: is_destructive,
      ) {
        await Server.panels.clear(seen)
      }
    }
  >
    {@asked.button}
  </button>
}
