// The host's controls for a strip's characters, places and objects.
import editing { Draft }
import icons { Icon }
import widgets/menus
import /share/cast { Backdrop, Cast, Figure, Name, Shape, max_name_length }
import ./art/figures { Portrait }
import ./art/scenery { Postcard }
import ./art/shapes { Token }
import ./casting { Part }
import ./drafted { chosen }
import ./too_long { LimitNote, is_over }

// How one of the cast is drawn.
type Look = figure(Figure) | backdrop(Backdrop) | shape(Shape)

fn looks_for(part: Part) -> List<Look> {
  match part {
    :character => Figure.all.map(it => Look.figure(it))
    :place => Backdrop.all.map(it => Look.backdrop(it))
    :object => Shape.all.map(it => Look.shape(it))
  }
}

fn set_look(edit cast: Draft<Cast>, position: Size, look: Look) {
  match look {
    :figure(figure) => cast.characters[position].figure.set(figure)
    :backdrop(backdrop) => cast.places[position].backdrop.set(backdrop)
    :shape(shape) => cast.objects[position].shape.set(shape)
  }
}

// A character, a place or an object, as its row shows it.
data Member { name: Text, look: Look }

fn members_of(cast: Draft<Cast>, part: Part) -> List<Member> {
  match part {
    :character => cast.characters.map(it => Member {
      name: it.name.text(),
      look: :figure(chosen(it.figure.value())),
    })
    :place => cast.places.map(it => Member {
      name: it.name.text(),
      look: :backdrop(chosen(it.backdrop.value())),
    })
    :object => cast.objects.map(it => Member {
      name: it.name.text(),
      look: :shape(chosen(it.shape.value())),
    })
  }
}

pub view CastFields(edit cast: Draft<Cast>, on.add: Part, on.remove: (Part, Size)) {
  <div class="cast">
    for part in Part.all {
      <Group
        cast={edit @cast}
        part={part}
        on.add={on.add(part)}
        on.remove={on.remove((part, value))}
      />
    }
  </div>
}

// Each row's key is the size of its list. So a removal draws new rows, and the second half of a
// double click is dropped and doesn't take the next.
view Group(edit cast: Draft<Cast>, part: Part, on.add, on.remove: Size) {
  live members = members_of(@cast, part)

  <div class="group" role="group" aria-label="{part.title}s" tabindex="-1">
    <h3>"{part.title}s"</h3>
    for i in 0..@members.size {
      member = @members[i]
      title: Text = "{part.title} {i + 1}"
      note: HtmlName = "limit-{part.name}-{i}"
      <div key={@members.size} class="member">
        <menus.Select aria-label="Drawing for {title.lower_ascii()}" class="picker">
          view label() { <Picture look={member.look}/> }
          for at, look in looks_for(part) key at {
            <menus.Option selected={member.look == look} on.click={set_look(edit @cast, i, look)}>
              <Picture look={look}/>
            </menus.Option>
          }
        </menus.Select>
        match part {
          :character => <NameField title={title} note={note} name={edit @cast.characters[i].name}/>
          :place => <NameField title={title} note={note} name={edit @cast.places[i].name}/>
          :object => <NameField title={title} note={note} name={edit @cast.objects[i].name}/>
        }
        <button
          type="button"
          class="ghost icon"
          aria-label="Remove {title.lower_ascii()}"
          disabled={@members.size <= part.least}
          on.click={on.remove(i)}
        >
          <Icon name={icons.x}/>
        </button>
        <LimitNote id={note} text={member.name} limit={max_name_length}/>
      </div>
    }
    if @members.size < part.most {
      <button type="button" class="ghost small" on.click={on.add()}>
        <Icon name={icons.plus}/>
        "Another {part.name}"
      </button>
    }
  </div>
}

view NameField(title: Str, note: HtmlName, edit name: Draft<Name>) {
  <input
    aria-label={title}
    required
    autocomplete="off"
    aria-invalid={is_over(@name.text(), max_name_length)}
    aria-describedby={note}
    value={edit @name}
    on.keydown.enter.prevent={}
  />
}

view Picture(look: Look) {
  match look {
    :figure(figure) => {
      <Portrait figure={figure}/>
      <span class="look">{figure.name}</span>
    }
    :backdrop(backdrop) => {
      <Postcard backdrop={backdrop}/>
      <span class="look">{backdrop.name}</span>
    }
    :shape(shape) => {
      <Token shape={shape}/>
      <span class="look">{shape.name}</span>
    }
  }
}
