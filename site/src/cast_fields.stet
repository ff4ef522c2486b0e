// The host's controls for a strip's characters, places and objects.
import editing { Draft }
import icons { Icon }
import page
import widgets/menus
import /share/cast { Backdrop, Cast, Figure, Name, Shape, max_name_length }
import /share/cast { max_characters, max_objects, max_places }
import /share/cast { min_characters, min_objects, min_places }
import ./art/figures { Portrait }
import ./art/scenery { Postcard }
import ./art/shapes { Token }
import ./casting { Part }
import ./too_long { LimitNote, is_over }

// How one of the cast is drawn.
type Look = figure(Figure) | backdrop(Backdrop) | shape(Shape)

// Each row's key is the size of its list. So a removal draws new rows, and the second half of a
// double click is dropped and doesn't take the next.
pub view CastFields(edit cast: Draft<Cast>, on.add: Part, on.remove: (Part, Size)) {
  <div class="cast">
    <Group
      title="Characters"
      part={:character}
      is_full={@cast.characters.size >= max_characters}
      on.add={on.add(:character)}
    >
      for i in 0..@cast.characters.size {
        <Member
          key={@cast.characters.size}
          title="Character {i + 1}"
          name={edit @cast.characters[i].name}
          look={@cast.characters[i].figure.value().map(it => Look.figure(it))}
          on.pick={@cast.characters[i].figure.set(Figure.all[value])}
          looks={Figure.all.map(it => Look.figure(it))}
          may_go={@cast.characters.size > min_characters}
          on.remove={on.remove((:character, i))}
        />
      }
    </Group>
    <Group
      title="Places"
      part={:place}
      is_full={@cast.places.size >= max_places}
      on.add={on.add(:place)}
    >
      for i in 0..@cast.places.size {
        <Member
          key={@cast.places.size}
          title="Place {i + 1}"
          name={edit @cast.places[i].name}
          look={@cast.places[i].backdrop.value().map(it => Look.backdrop(it))}
          on.pick={@cast.places[i].backdrop.set(Backdrop.all[value])}
          looks={Backdrop.all.map(it => Look.backdrop(it))}
          may_go={@cast.places.size > min_places}
          on.remove={on.remove((:place, i))}
        />
      }
    </Group>
    <Group
      title="Objects"
      part={:object}
      is_full={@cast.objects.size >= max_objects}
      on.add={on.add(:object)}
    >
      for i in 0..@cast.objects.size {
        <Member
          key={@cast.objects.size}
          title="Object {i + 1}"
          name={edit @cast.objects[i].name}
          look={@cast.objects[i].shape.value().map(it => Look.shape(it))}
          on.pick={@cast.objects[i].shape.set(Shape.all[value])}
          looks={Shape.all.map(it => Look.shape(it))}
          may_go={@cast.objects.size > min_objects}
          on.remove={on.remove((:object, i))}
        />
      }
    </Group>
  </div>
}

view Group(title: Str, part: Part, is_full: Bool, on.add, children: view()) {
  <div class="group" role="group" aria-label={title} tabindex="-1">
    <h3>{title}</h3>
    children()
    if not is_full {
      <button type="button" class="ghost small" on.click={on.add()}>
        <Icon name={icons.plus}/>
        "Another {part.name}"
      </button>
    }
  </div>
}

// `on.pick` is given a position in `looks`.
view Member(
  title: Str,
  edit name: Draft<Name>,
  look: Look?,
  looks: List<Look>,
  may_go: Bool,
  on.pick: Size,
  on.remove,
) {
  var id = page.uuid()

  <div class="member">
    <menus.Select aria-label="Drawing for {title.lower_ascii()}" class="picker">
      view label() {
        if look is some(chosen) { <Picture look={chosen}/> }
      }
      for i, option in looks key i {
        <menus.Option selected={look == option} on.click={on.pick(i)}>
          <Picture look={option}/>
        </menus.Option>
      }
    </menus.Select>
    <input
      aria-label={title}
      required
      autocomplete="off"
      aria-invalid={is_over(@name.text(), max_name_length)}
      aria-describedby="limit-{@id}"
      value={edit @name}
      on.keydown.enter.prevent={}
    />
    <button
      type="button"
      class="ghost icon"
      aria-label="Remove {title.lower_ascii()}"
      disabled={not may_go}
      on.click={on.remove()}
    >
      <Icon name={icons.x}/>
    </button>
    <LimitNote id="limit-{@id}" text={@name.text()} limit={max_name_length}/>
  </div>
}

view Picture(look: Look) {
  match look {
    :figure(figure) => {
      <Portrait figure={figure}/>
      <span class="look">{figure.name}</span>
    }
    :backdrop(backdrop) => {
      <Postcard backdrop={backdrop}/>
      <span class="look">{backdrop.name}</span>
    }
    :shape(shape) => {
      <Token shape={shape}/>
      <span class="look">{shape.name}</span>
    }
  }
}
