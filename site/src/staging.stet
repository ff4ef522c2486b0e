// Where everything goes in a panel's drawing. The panel is split into a set for each place that
// has someone in it, and every character gets an equal share of its width.
import /share/cast { Cast }
import /share/panel { Tone, Words }
import /share/scene { Scene }

pub data StageSet { key place: Size, characters: List<Size> }

pub fn sets(cast: Cast, scene: Scene) -> List<StageSet> {
  List
    .filled_by(cast.places.size, place => StageSet {
      place,
      characters: positions_of(place, scene.places),
    })
    .filter(set => not set.characters.is_empty())
}

pub fn objects_held(scene: Scene, character: Size) -> List<Size> {
  positions_of(character, scene.holders)
}

fn positions_of(wanted: Size, values: [Size]) -> List<Size> {
  var found = List<Size>()
  for position, value in values {
    if value == wanted { found.push(position) }
  }

  found
}

// How far across the panel a character stands, which is where their balloons point.
pub fn percent_across(cast: Cast, scene: Scene, character: Size) -> Int {
  lineup = sets(cast, scene).flat_map(set => set.characters)
  column = lineup.find(character) else panic("everyone is somewhere")
  (100 * column + 50) / lineup.size
}

// A character's face goes with the last thing that they say.
pub fn tone_of(words: Words, character: Size) -> Tone? {
  words.lines.last_where(line => line.speaker == character)?.tone
}

// The drawing in words, as in "the den: Fox (with the key), Owl".
pub fn describe(cast: Cast, scene: Scene, set: StageSet) -> Text {
  people = set.characters.map(character => {
    name = Text(cast.characters[character].name)
    held = objects_held(scene, character).map(object => Text(cast.objects[object].name))
    if held.is_empty() { name } else { "{name} (with {held.join(" and ")})" }
  })

  "{cast.places[set.place].name}: {people.join(", ")}"
}
