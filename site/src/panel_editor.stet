// The form for one panel. It checks the panel as the server will, at every change and whenever
// another writer adds a neighbor.
import drafts
import editing { Draft }
import form_state
import router
import widgets/toasts
import /share/continuity
import /share/continuity { Gap }
import /share/panel { Line, Panel, Words }
import /share/scene { Change, Scene }
import /share/way { can_do_now, can_undo }
import /share/wording { misfit, number }
import /src/panels
import /src/strips { ShownStrip }
import ./claim_keeper { ClaimKeeper }
import ./drafted { panel_so_far }
import ./drawing { Drawing }
import ./gap_list { ChangeText, GapHeading, OneWayNote }
import ./panel_fields { SceneFields, WordsFields }
import ./shown_strip
import ./too_long { has_long_text, words_problem }
import ./verdict_bar { PinnedVerdictBar }

pub view PanelEditor(strip: ShownStrip, position: Size, is_mine: Bool) {
  live scenes = shown_strip.scenes(strip)
  live suggestion = Panel {
    scene: continuity.suggest(strip.rule, @scenes, position),
    words: Words { lines: [Line { speaker: 0 }] },
  }

  var draft = Draft<Panel>.blank().preset((edit new) => new.set(@suggestion))
  live panel = panel_so_far(@draft)
  live fit = continuity.fit(strip.rule, @scenes, position, @panel.scene)
  live problem: Text? = if misfit(@fit) is some(reason) {
    "It doesn't fit: {reason}"
  } else if has_long_text(@draft.words) {
    words_problem
  } else {
    none
  }

  // Until they begin, the panel follows its neighbors, which isn't their work.
  live own_work = if form_state.is_dirty("editor") { some(@draft) } else { none }

  fn make(change: Change) { @draft.scene.set(@panel.scene.after(change)) }

  <ClaimKeeper strip_id={strip.id} position={position} is_mine={is_mine} work={@own_work}/>
  <form
    id="editor"
    class="editor"
    edits={edit @draft}
    key={position}
    on.submit={
      await Server.panels.hand_in(strip.id, position, form)
      form.reset()
      toasts.show("Panel {number(position)} is in the strip.", kind: :success)
      router.push("/strips/{strip.id}")
    }
  >
    <div class="spread">
      <div class="desk">
        <div id="preview"><Drawing cast={strip.cast} panel={@panel}/></div>
        <div class="card stack">
          <SceneFields cast={strip.cast} scene={@panel.scene} on.change={@draft.scene.set(value)}/>
          <WordsFields cast={strip.cast} words={edit @draft.words}/>
        </div>
        <drafts.Autosave name="panel"/>
      </div>
      <Side
        id="before"
        strip={strip}
        scene={@panel.scene}
        gap={@fit.before}
        is_before={true}
        on.make={make(value)}
      />
      <Side
        id="after"
        strip={strip}
        scene={@panel.scene}
        gap={@fit.after}
        is_before={false}
        on.make={make(value)}
      />
    </div>
    <PinnedVerdictBar
      problem={@problem}
      all_well="It fits. The strip can still be finished."
      words={@draft.words}
    >
      if not @fit.is_good() {
        <button type="button" on.click={@draft.scene.set(@suggestion.scene)}>"Make it fit"</button>
      }
      <button class="primary" disabled={@problem is not none or not is_mine}>"Hand it in"</button>
    </PinnedVerdictBar>
  </form>
}

// The nearest written panel on one side, and what's unexplained between that and the writer's.
view Side(strip: ShownStrip, scene: Scene, gap: Gap, is_before: Bool, on.make: Change, ...div) {
  live neighbor = if is_before { gap.from } else { gap.to }
  live title = if is_before {
    "Since panel {number(@neighbor)}"
  } else {
    "Before panel {number(@neighbor)}"
  }

  <div class="neighbor" tabindex="-1" ...>
    written = shown_strip.panel_at(strip, @neighbor) else panic("a gap ends at a written panel")
    <Drawing cast={strip.cast} panel={written.panel}/>
    <GapHeading gap={gap} title={@title}/>
    if gap.changes.is_empty() { <p class="muted">"Nothing changes."</p> }

    // Nothing rules out the same trip twice in a way, so a row's key counts the earlier ones.
    for i, change in gap.changes key (change, gap.changes[..i].count(it => it == change)) {
      <div class="change">
        <ChangeText cast={strip.cast} change={change}/>
        if is_before and can_undo(strip.rule, written.panel.scene, scene, change) {
          <button type="button" class="ghost small" on.click={on.make(change.undone())}>
            "Undo"
          </button>
        } else if not is_before and can_do_now(strip.rule, scene, written.panel.scene, change) {
          <button type="button" class="ghost small" on.click={on.make(change)}>"Do it now"</button>
        }
      </div>
    }
    <OneWayNote rule={strip.rule} gap={gap}/>
  </div>
}
