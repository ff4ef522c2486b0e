// The controls for one panel, which hosts and writers both use.
import editing
import editing { Draft }
import icons { Icon }
import page
import /share/cast { Cast }
import /share/panel { Line, PanelText, Tone, Words, max_lines, max_text_length }
import /share/scene { Scene }
import ./art/figures { Portrait }
import ./art/shapes { Token }
import ./too_long { LimitNote, is_over }

// Each row has one choice, so nothing can be put in two places.
pub view SceneFields(cast: Cast, scene: Scene, on.change: Scene) {
  <div class="scene-fields">
    for i, character in cast.characters key i {
      <span class="subject"><Portrait figure={character.figure}/>"Where is {character.name}?"</span>
      <Choices
        subject={character.name}
        names={cast.places.map(place => Text(place.name))}
        chosen={scene.places[i]}
        on.choose={on.change(scene.after(:moves(i, scene.places[i], value)))}
      />
    }
    for i, object in cast.objects key i {
      <span class="subject"><Token shape={object.shape}/>"Who has {object.name}?"</span>
      <Choices
        subject={object.name}
        names={cast.characters.map(character => Text(character.name))}
        chosen={scene.holders[i]}
        on.choose={on.change(scene.after(:changes_hands(i, scene.holders[i], value)))}
      />
    }
  </div>
}

view Choices(subject: Str, names: List<Text>, chosen: Size, on.choose: Size) {
  <div class="choices" role="group" aria-label={subject}>
    for i, name in names key i {
      <button
        type="button"
        class="small"
        aria-label="{subject}: {name}"
        aria-pressed={i == chosen}
        on.click={on.choose(i)}
      >
        {name}
      </button>
    }
  </div>
}

// Enter starts another line, and never sends the form with the dialogue half written.
pub view WordsFields(cast: Cast, edit words: Draft<Words>) {
  var id = page.uuid()

  // The next line goes to someone else, since that's usually a reply.
  fn add_line() {
    count = @words.lines.size
    last_speaker = if count > 0 { @words.lines[count - 1].speaker.value() } else { none }
    speaker = last_speaker.map(it => (it + 1) % cast.characters.size) else 0
    @words.lines.push(Draft.of(Line { speaker }))
    Window.focus("line-{@id}-{count}")
  }

  <div class="words-fields" tabindex="-1">
    <TextField
      id="caption-{@id}"
      aria-label="Caption"
      placeholder="A caption, such as “Meanwhile…”"
      text={edit @words.caption}
      on.enter={}
    />
    for i in 0..@words.lines.size {
      <div class="line">
        <select aria-label="Speaker {i + 1}" value={edit @words.lines[i].speaker}>
          for at, character in cast.characters key at {
            <option value="{at}">{character.name}</option>
          }
        </select>
        <select aria-label="Tone {i + 1}" value={edit @words.lines[i].tone}>
          for tone in Tone.all { <option value={tone.name}>{tone.name}</option> }
        </select>
        <TextField
          id="line-{@id}-{i}"
          aria-label="Line {i + 1}"
          placeholder="…what?"
          autocomplete="off"
          text={edit @words.lines[i].text}
          on.enter={if i + 1 == @words.lines.size and i + 1 < max_lines { add_line() }}
        />
        // The key makes this a new button after a removal, so a double click doesn't take two
        // lines.
        <button
          key={@words.lines.size}
          type="button"
          class="ghost icon"
          aria-label="Remove line {i + 1}"
          on.click={_ = @words.lines.remove(i)}
        >
          <Icon name={icons.x}/>
        </button>
      </div>
    }
    if @words.lines.size < max_lines {
      <button type="button" class="ghost small add" on.click={add_line()}>
        <Icon name={icons.message_circle_plus}/>
        "Add a line"
      </button>
    }
  </div>
}

// A field that wraps and grows, to show all of its text. Like an input, it takes no line breaks.
view TextField(id: HtmlName, edit text: Draft<PanelText>, on.enter, ...textarea) {
  <textarea
    id={id}
    rows="1"
    aria-invalid={is_over(@text.text(), max_text_length)}
    aria-describedby="limit-{id}"
    value={edit @text}
    on.keydown={
      if event.key == "Enter" {
        event.prevent_default()
        on.enter()
      }
    }
    on.input={if value.has('\n') { editing.enter(edit @text, value.replace("\n", " ")) }}
    ...
  ></textarea>
  <LimitNote id="limit-{id}" text={@text.text()} limit={max_text_length}/>
}
