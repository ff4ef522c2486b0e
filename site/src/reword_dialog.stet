// Where a writer changes the words of a panel that they've handed in.
import editing { Draft }
import widgets/dialog
import /share/panel { Panel }
import /share/wording { number }
import /src/panels
import /src/strips { ShownStrip }
import ./drafted { words_so_far }
import ./drawing { Drawing }
import ./panel_fields { WordsFields }
import ./too_long { has_long_text }

pub view RewordDialog(strip: ShownStrip, position: Size, panel: Panel, on.close) {
  var draft = Draft.of(panel.words)
  live preview = Panel { ..panel, words: words_so_far(@draft) }

  <dialog.Dialog class="roomy" aria-label="Reword panel {number(position)}" on.close={on.close()}>
    <form
      edits={edit @draft}
      key={position}
      on.submit={
        await Server.panels.reword(strip.id, position, form)
        on.close()
      }
    >
      <h2>"Reword panel {number(position)}"</h2>
      <div class="preview"><Drawing cast={strip.cast} panel={@preview}/></div>
      <WordsFields cast={strip.cast} words={edit @draft}/>
      <small class="muted">"How things stand is fixed, since other panels may build on it."</small>
      <footer>
        <button type="button" on.click={on.close()}>"Cancel"</button>
        <button class="primary" disabled={has_long_text(@draft)}>"Save"</button>
      </footer>
    </form>
  </dialog.Dialog>
}
