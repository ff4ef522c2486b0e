// The characters, places and objects that a host chooses for a strip.
import unicode
import ./lettering { is_visible, name_key }
import ./scene { Scene }

pub const min_characters = 2
pub const max_characters = 4
pub const min_places = 2
pub const max_places = 4
pub const min_objects = 1
pub const max_objects = 3
pub const max_name_length = 20

// A name can be blank while the host is typing it. `Cast.problem` stops that from being saved.
pub type Name = Text where it.char_count() <= max_name_length, "Keep names to 20 characters."

// How each of them is drawn.
pub type Figure = fox | robot | cat | bird | bear | frog | rabbit | ghost
pub type Backdrop = room | street | forest | harbor | desert | castle | snow | space

pub type Shape =
  | key
  | letter
  | cake
  | umbrella
  | crown
  | gem
  | map
  | book
  | flower
  | guitar
  | wrench
  | fish

pub data Character { name: Name, figure: Figure }
pub data Place { name: Name, backdrop: Backdrop }
pub data Object { name: Name, shape: Shape }

pub data Cast { characters: List<Character>, places: List<Place>, objects: List<Object> }
  where min_characters <= characters.size <= max_characters, "A strip has 2 to 4 characters.",
    min_places <= places.size <= max_places, "A strip has 2 to 4 places.",
    min_objects <= objects.size <= max_objects, "A strip has 1 to 3 objects."

// Whether the scene puts each character in one of these places, and gives each object to one of
// these characters.
pub fn Cast.can_play(self, scene: Scene) -> Bool {
  claim result
    == (is_one_each(scene.places, @characters.size, @places.size)
      and is_one_each(scene.holders, @objects.size, @characters.size))

  scene.places.size == @characters.size
    and scene.holders.size == @objects.size
    and scene.places.all(place => place < @places.size)
    and scene.holders.all(holder => holder < @characters.size)
}

// Whether each of `count` things is given exactly one of `choices`, and nothing else is given any.
spec fn is_one_each(given: [Size], count: Int, choices: Int) -> Bool {
  given.size <= count and every thing in 0..count {
    range_list(0, choices).count(choice => given.get(thing) == choice) == 1
  }
}

// Says what's wrong with the names, if anything. Writers tell things apart by them.
pub fn Cast.problem(self) -> Text? {
  claim (result is none)
    == (are_told_apart(@characters.map(it => Text(it.name)))
      and are_told_apart(@places.map(it => Text(it.name)))
      and are_told_apart(@objects.map(it => Text(it.name))))

  naming_problem("character", @characters.map(it => Text(it.name)))
    else naming_problem("place", @places.map(it => Text(it.name)))
    else naming_problem("object", @objects.map(it => Text(it.name)))
}

spec fn are_told_apart(names: [Text]) -> Bool {
  every later, name in names {
    is_visible(name) and every earlier in 0..later { name_key(names[earlier]) != name_key(name) }
  }
}

fn naming_problem(kind: Str, names: [Text]) -> Text? {
  claim (result is none) == are_told_apart(names)

  var taken = Set<Text>()
  for done, name in names {
    invariant every i in 0..done { taken.has(name_key(names[i])) }
    invariant every seen in taken {
      any i in 0..done { name_key(names[i]) == seen }
    }

    if not is_visible(name) { return "Give every {kind} a name." }
    if not taken.add(name_key(name)) { return "Two {kind}s are called “{unicode.trim(name)}”." }
  }

  none
}
