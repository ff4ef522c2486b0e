// One strip, with its written panels and those that are still to come.
import icons { Icon }
import /share/continuity
import /share/wording { number }
import /src/strips { ShownStrip }
import ./gap_list { GapHeading, GapList, OneWayNote, RuleNote }
import ./host_menu { HostMenu }
import ./layout { Shell }
import ./names { MemberName }
import ./shown_strip
import ./slot_card { SlotCard }
import ./writers_room { WritersRoom }

view StripScreen(id: Text) at "/strips/{id}" in Shell {
  live strip = await Server.strips.get(id)

  <title>{@strip.heading.title}</title>
  <header>
    <hgroup>
      <h1>{@strip.heading.title}</h1>
      if not @strip.heading.premise.is_blank() { <p class="premise">{@strip.heading.premise}</p> }
      <p id="progress">
        "Hosted by "
        <MemberName name={@strip.host}/>
        " · {shown_strip.written_count(@strip)} of {@strip.slots.size} panels written"
      </p>
      <RuleNote rule={@strip.rule}/>
    </hgroup>
    <div class="row">
      <a class="button" class.primary={shown_strip.is_finished(@strip)} href="/strips/{id}/read">
        <Icon name={icons.book_open}/>
        "Read it"
      </a>
      if @strip.may_manage { <HostMenu strip={@strip}/> }
    </div>
  </header>
  <div class="with-sidebar">
    <ol class="comic" aria-label="Panels">
      for slot in @strip.slots { <SlotCard strip={@strip} slot={slot}/> }
    </ol>
    <aside class="stack">
      <Unexplained strip={@strip}/>
      <WritersRoom strip_id={id}/>
    </aside>
  </div>
}

view Unexplained(strip: ShownStrip) {
  live gaps = continuity.gaps(strip.rule, shown_strip.scenes(strip))

  <section id="unexplained" class="card stack">
    if @gaps.is_empty() {
      <h2>"The end!"</h2>
      <p>"Every panel is written, and nothing is left unexplained."</p>
    } else {
      <h2>"Still unexplained"</h2>
      for gap in @gaps key gap.from {
        <div class="gap">
          <GapHeading gap={gap} title="Panels {number(gap.from)} to {number(gap.to)}"/>
          <GapList cast={strip.cast} gap={gap}/>
          <OneWayNote rule={strip.rule} gap={gap}/>
        </div>
      }
      <small class="muted">
        "From one panel to the next, only one character can move or one object change hands."
      </small>
    }
  </section>
}
