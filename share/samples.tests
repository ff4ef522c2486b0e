// The casts, scenes and panels that the tests share.
import ./cast { Cast, Character, Object, Place }
import ./panel { Line, Panel, Words }
import ./scene { Scene }
import ./setup { Length, Setup }

// A panel in which the first character says this.
pub fn saying(text: Str, scene: Scene) -> Panel {
  Panel { scene, words: Words { lines: [Line { speaker: 0, text }] } }
}

// The cast of most of the tests.
pub fn sample_cast() -> Cast {
  Cast {
    characters: [Character { name: "Fox", figure: :fox }, Character { name: "Owl", figure: :bird }],
    places: [
      Place { name: "the den", backdrop: :room },
      Place { name: "the wood", backdrop: :forest },
      Place { name: "the quay", backdrop: :harbor },
    ],
    objects: [Object { name: "the key", shape: :key }],
  }
}

// A panel with Fox and Owl in these places, and the key held by `holder`.
pub fn sample_panel(fox: Size, owl: Size, holder: Size, text: Str = "Well?") -> Panel {
  saying(text, Scene { places: [fox, owl], holders: [holder] })
}

// Three things change: Fox goes from the den to the wood, Owl goes from the wood to the quay, and
// Owl gets the key.
pub fn sample_setup(length: Length = 6) -> Setup {
  Setup {
    length,
    cast: sample_cast(),
    opening: sample_panel(0, 1, 0, "Mine at last."),
    ending: sample_panel(1, 2, 1, "Come back!"),
  }
}

// For `hosted_between`. Fox is in the room and Robot is in the street, and one of them has the key.
pub const fox_has_it = Scene { places: [0, 1], holders: [0] }
pub const robot_has_it = Scene { places: [0, 1], holders: [1] }

// The opening of "The Cake That Went to Sea".
pub const at_the_bakery = Scene { places: [0, 0, 2], holders: [0, 2] }
