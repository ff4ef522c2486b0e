// Where a host sets up a strip.
import drafts
import editing { Draft }
import form_state
import icons { Icon }
import router
import widgets/dialog
import widgets/menus
import /share/cast { Cast }
import /share/heading { Heading }
import /share/panel { Panel }
import /share/setup { Pitch, max_length, min_length }
import /share/wording
import /src/strips
import ./cast_fields { CastFields }
import ./casting
import ./casting { Part }
import ./drafted { setup_so_far }
import ./drawing { Drawing }
import ./gap_list { GapHeading, GapList, OneWayNote }
import ./ideas { ideas }
import ./layout { Field, Shell }
import ./panel_fields { SceneFields, WordsFields }
import ./too_long { has_long_name, has_long_text, names_problem, words_problem }
import ./verdict_bar { VerdictBar }

view HostingScreen() at "/host" in Shell {
  var draft = Draft<Pitch>.blank().preset((edit new) => new.setup.set(casting.first_setup()))
  live setup = setup_so_far(@draft.setup)
  live problem: Text? = if has_long_name(@draft.setup.cast) {
    names_problem
  } else if has_long_text(@draft.setup.opening.words) or has_long_text(@draft.setup.ending.words) {
    words_problem
  } else {
    @setup.problem()
  }

  action remove(part: Part, position: Size) {
    skip if running

    if part is :character and casting.has_lines(@setup, position) {
      title: Text = "Remove {@setup.cast.characters[position].name}?"
      detail = "Their lines in the opening and the ending will be lost."
      if not await dialog.confirm(title, detail, accept: "Remove", is_destructive: true) { return }
    }

    casting.remove(edit @draft.setup, part, position)
  }

  action start_from(idea: Pitch) {
    skip if running

    is_untouched = not form_state.is_dirty("pitch")
    if is_untouched or await dialog.confirm("Replace what you have so far?", accept: "Replace") {
      @draft.set(idea)
    }
  }

  <title>"Host a strip"</title>
  <header>
    <hgroup>
      <h1>"Host a strip"</h1>
      <p>"You decide how it starts and how it ends. The writers work out what happened."</p>
    </hgroup>
    <menus.Menu>
      view label() {
        <Icon name={icons.lightbulb}/>
        "Start from an idea"
      }
      for i, idea in ideas key i {
        <menus.MenuItem on.click={start_from(idea)}>{idea.heading.title}</menus.MenuItem>
      }
    </menus.Menu>
  </header>
  <form
    id="pitch"
    class="pitch"
    edits={edit @draft}
    key={1}
    on.submit={
      id = await Server.strips.host(form)
      form.reset()
      router.push("/strips/{id}")
    }
  >
    <drafts.Autosave name="strip"/>
    <section class="card stack">
      <h2>"The story"</h2>
      <div class="heading-fields"><HeadingFields heading={edit @draft.heading}/></div>
    </section>
    <section class="card stack">
      <h2>"The cast"</h2>
      <CastFields
        cast={edit @draft.setup.cast}
        on.add={casting.add(edit @draft.setup, value)}
        on.remove={remove(value.0, value.1)}
      />
    </section>
    <div class="ends">
      <End
        id="opening"
        title="The opening"
        cast={@setup.cast}
        shown={@setup.opening}
        panel={edit @draft.setup.opening}
      />
      <End
        id="ending"
        title="The ending"
        cast={@setup.cast}
        shown={@setup.ending}
        panel={edit @draft.setup.ending}
      />
    </div>
    <section class="card stack">
      <h2>"In between"</h2>
      <div class="ends">
        <div class="stack">
          <label>
            "Length"
            <input type="range" min={min_length} max={max_length} value={edit @draft.setup.length}/>
            <LengthPicture length={@setup.length}/>
          </label>
          <div>
            <label>
              <input
                type="checkbox"
                aria-describedby="rule-hint"
                checked={@setup.rule is :face_to_face}
                on.change={@draft.setup.rule.set(if checked { :face_to_face } else { :anywhere })}
              />
              "Face to face"
            </label>
            <small id="rule-hint" class="muted">{wording.face_to_face_rule}</small>
          </div>
        </div>
        <div class="gap">
          <GapHeading gap={@setup.gap()} title="For the writers to explain"/>
          <GapList cast={@setup.cast} gap={@setup.gap()}/>
          <OneWayNote rule={@setup.rule} gap={@setup.gap()}/>
        </div>
      </div>
    </section>
    <VerdictBar
      problem={@problem}
      all_well="It can be bridged, with {(@setup.length - 2).with_noun("panel", "panels")} for the writers to fill."
    >
      <button class="primary" disabled={@problem is not none}>"Start the strip"</button>
    </VerdictBar>
  </form>
}

pub view HeadingFields(edit heading: Draft<Heading>) {
  <Field
    label="Title"
    required
    autocomplete="off"
    value={edit @heading.title}
    on.keydown.enter.prevent={}
  />
  <div>
    <label>
      "Premise"
      <textarea
        rows="1"
        placeholder="Optional: a line to set the mood"
        value={edit @heading.premise}
      ></textarea>
    </label>
  </div>
}

view End(title: Str, cast: Cast, shown: Panel, edit panel: Draft<Panel>, ...section) {
  <section class="card stack" aria-label={title} ...>
    <h2>{title}</h2>
    <div class="preview"><Drawing cast={cast} panel={shown}/></div>
    <SceneFields cast={cast} scene={shown.scene} on.change={@panel.scene.set(value)}/>
    <WordsFields cast={cast} words={edit @panel.words}/>
  </section>
}

view LengthPicture(length: Int) {
  <span class="pips" aria-hidden="true">
    for position in 0..length {
      <i class.written={position == 0 or position == length - 1}>"{position + 1}"</i>
    }
  </span>
}
