// Where a writer works on a panel, between the nearest two that are written.
import icons { Icon }
import widgets/relative_time { RelativeTime }
import /share/wording { number }
import /src/panels
import /src/strips { ShownSlot, ShownStrip }
import ./gap_list { RuleNote }
import ./layout { Shell }
import ./names { MemberName }
import ./panel_editor { PanelEditor }
import ./slot_card { ClearButton }

view WritingScreen(id: Text, panel: Size) at "/strips/{id}/panels/{panel}" in Shell {
  live strip = await Server.strips.get(id)

  <title>"Panel {panel} of {@strip.heading.title}"</title>
  <header>
    <hgroup>
      <a class="back" href="/strips/{id}"><Icon name={icons.arrow_left}/>{@strip.heading.title}</a>
      <h1>"Panel {panel} of {@strip.slots.size}"</h1>
      <RuleNote rule={@strip.rule}/>
    </hgroup>
    if @strip.slots.get(panel - 1) is some(slot) { <ClaimStatus strip={@strip} slot={slot}/> }
  </header>
  match @strip.slots.get(panel - 1) {
    none => <p class="empty">"This strip has no such panel."</p>
    some(slot) => {
      if slot.status is :written(written) {
        <p class="empty"><MemberName name={written.writer}/>" has written this panel."</p>
      } else {
        <PanelEditor strip={@strip} position={slot.position} is_mine={slot.is_mine}/>
      }
    }
  }
}

// The editor stays when a claim is lost, so that what's been typed isn't lost with it.
view ClaimStatus(strip: ShownStrip, slot: ShownSlot) {
  <div id="claim" class="row">
    match slot.status {
      :claimed(held) if slot.is_mine => {
        if held.is_overdue {
          <span class="badge warning">"Your time is up, so anyone may take this over"</span>
        } else {
          <span class="muted">
            "It's yours while you work. Left alone, it opens up "
            <RelativeTime at={held.until}/>
            "."
          </span>
        }
        if slot.clearable is some(occupant) { <ClearButton occupant={occupant} is_mine={true}/> }
      }
      :claimed(held) => {
        <span class="badge danger">
          <span><MemberName name={held.writer}/>" holds this panel now"</span>
        </span>
      }
      :open => {
        <span class="badge warning">"You don't hold this panel"</span>
        <button on.click={await Server.panels.reserve(strip.id, slot.position)}>
          "Claim panel {number(slot.position)}"
        </button>
      }
      :written(_) => {}
    }
  </div>
}
