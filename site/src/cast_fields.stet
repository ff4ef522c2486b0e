// The host's controls for a strip's characters, places and objects.
import editing { Draft }
import icons { Icon }
import widgets/menus
import /share/cast { Backdrop, Cast, Figure, Name, Shape, max_name_length }
import /share/cast { max_characters, max_objects, max_places }
import /share/cast { min_characters, min_objects, min_places }
import ./art/figures { Portrait }
import ./art/scenery { Postcard }
import ./art/shapes { Token }
import ./casting { Part }

pub view CastFields(edit cast: Draft<Cast>, on.add: Part, on.remove: (Part, Size)) {
  <div class="cast">
    <Group
      title="Characters"
      part={:character}
      is_full={@cast.characters.size >= max_characters}
      on.add={on.add(:character)}
    >
      for i in 0..@cast.characters.size {
        <Member
          label="Character {i + 1}"
          name={edit @cast.characters[i].name}
          look={@cast.characters[i].figure.value()}
          on.pick={@cast.characters[i].figure.set(value)}
          looks={Figure.all}
          may_go={@cast.characters.size > min_characters}
          on.remove={on.remove((:character, i))}
        >
          view picture(figure) {
            <Portrait figure={figure}/> <span class="look">{figure.name}</span>
          }
        </Member>
      }
    </Group>
    <Group
      title="Places"
      part={:place}
      is_full={@cast.places.size >= max_places}
      on.add={on.add(:place)}
    >
      for i in 0..@cast.places.size {
        <Member
          label="Place {i + 1}"
          name={edit @cast.places[i].name}
          look={@cast.places[i].backdrop.value()}
          on.pick={@cast.places[i].backdrop.set(value)}
          looks={Backdrop.all}
          may_go={@cast.places.size > min_places}
          on.remove={on.remove((:place, i))}
        >
          view picture(backdrop) {
            <Postcard backdrop={backdrop}/> <span class="look">{backdrop.name}</span>
          }
        </Member>
      }
    </Group>
    <Group
      title="Objects"
      part={:object}
      is_full={@cast.objects.size >= max_objects}
      on.add={on.add(:object)}
    >
      for i in 0..@cast.objects.size {
        <Member
          label="Object {i + 1}"
          name={edit @cast.objects[i].name}
          look={@cast.objects[i].shape.value()}
          on.pick={@cast.objects[i].shape.set(value)}
          looks={Shape.all}
          may_go={@cast.objects.size > min_objects}
          on.remove={on.remove((:object, i))}
        >
          view picture(shape) {
            <Token shape={shape}/> <span class="look">{shape.name}</span>
          }
        </Member>
      }
    </Group>
  </div>
}

view Group(title: Str, part: Part, is_full: Bool, on.add, children: view()) {
  <div class="group" role="group" aria-label={title} tabindex="-1">
    <h3>{title}</h3>
    children()
    if not is_full {
      <button type="button" class="ghost small" on.click={on.add()}>
        <Icon name={icons.plus}/>
        "Another {part.name}"
      </button>
    }
  </div>
}

view Member<T: Equal + Copy + Owned>(
  label: Str,
  edit name: Draft<Name>,
  look: T?,
  looks: [T],
  picture: view(T),
  may_go: Bool,
  on.pick: T,
  on.remove,
) {
  <div class="member">
    <menus.Select aria-label="Drawing for {label.lower_ascii()}" class="picker">
      view label() {
        if look is some(chosen) { picture(chosen) }
      }
      for i, option in looks key i {
        <menus.Option selected={look == option} on.click={on.pick(option)}>
          picture(option)
        </menus.Option>
      }
    </menus.Select>
    <input
      aria-label={label}
      required
      autocomplete="off"
      maxlength={max_name_length}
      value={edit @name}
      on.keydown.enter.prevent={}
    />
    <button
      type="button"
      class="ghost icon"
      aria-label="Remove {label.lower_ascii()}"
      disabled={not may_go}
      on.click={on.remove()}
    >
      <Icon name={icons.x}/>
    </button>
  </div>
}
