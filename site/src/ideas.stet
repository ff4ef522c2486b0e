// Ready-made strips, for a host who would rather not start from nothing.
import /share/cast { Cast, Character, Object, Place }
import /share/heading { Heading }
import /share/panel { Line, Panel, Words }
import /share/scene { Scene }
import /share/setup { Pitch, Setup }

pub const ideas: List<Pitch> = [cake_at_sea, last_gig, uneasy_head]

const cake_at_sea = Pitch {
  heading: Heading {
    title: "The Cake That Went to Sea",
    premise: "One cake, one street, and a robot who had never seen the ocean.",
  },
  setup: Setup {
    length: 8,
    rule: :face_to_face,
    cast: Cast {
      characters: [
        Character { name: "Juniper", figure: :fox },
        Character { name: "Bolt", figure: :robot },
        Character { name: "Mrs. Pike", figure: :bird },
      ],
      places: [
        Place { name: "the bakery", backdrop: :room },
        Place { name: "High Street", backdrop: :street },
        Place { name: "the harbor", backdrop: :harbor },
      ],
      objects: [
        Object { name: "the cake", shape: :cake },
        Object { name: "the umbrella", shape: :umbrella },
      ],
    },
    opening: one_liner(
      Scene { places: [0, 0, 2], holders: [0, 2] },
      Line { speaker: 0, text: "Straight to the town hall, Bolt. No detours." },
    ),
    ending: one_liner(
      Scene { places: [2, 2, 2], holders: [2, 0] },
      Line { speaker: 2, tone: :shouts, text: "Best anchor I ever had!" },
    ),
  },
}

pub const last_gig = Pitch {
  heading: Heading { title: "One Last Gig", premise: "The booking just said “somewhere dusty”." },
  setup: Setup {
    length: 5,
    rule: :face_to_face,
    cast: Cast {
      characters: [
        Character { name: "Clover", figure: :rabbit },
        Character { name: "Dusty", figure: :bear },
      ],
      places: [
        Place { name: "the dunes", backdrop: :desert },
        Place { name: "the Moon", backdrop: :space },
      ],
      objects: [Object { name: "the guitar", shape: :guitar }],
    },
    opening: one_liner(
      Scene { places: [0, 0], holders: [0] },
      Line { speaker: 0, text: "Are you sure this is the venue?" },
    ),
    ending: one_liner(
      Scene { places: [1, 1], holders: [1] },
      Line { speaker: 1, text: "Great view. No atmosphere." },
    ),
  },
}

const uneasy_head = Pitch {
  heading: Heading { title: "Uneasy Lies the Head", premise: "A kingdom changes hands, politely." },
  setup: Setup {
    length: 7,
    rule: :face_to_face,
    cast: Cast {
      characters: [
        Character { name: "Queen Hester", figure: :cat },
        Character { name: "Croaker", figure: :frog },
        Character { name: "Old King Boo", figure: :ghost },
      ],
      places: [
        Place { name: "the keep", backdrop: :castle },
        Place { name: "the woods", backdrop: :forest },
        Place { name: "the pass", backdrop: :snow },
      ],
      objects: [
        Object { name: "the crown", shape: :crown },
        Object { name: "the fish", shape: :fish },
      ],
    },
    opening: one_liner(
      Scene { places: [0, 1, 0], holders: [0, 1] },
      Line { speaker: 0, text: "Nothing could make me give up this crown." },
    ),
    ending: one_liner(
      Scene { places: [2, 0, 0], holders: [1, 0] },
      Line { speaker: 0, tone: :thinks, text: "Worth it." },
    ),
  },
}

fn one_liner(scene: Scene, line: Line) -> Panel { Panel { scene, words: Words { lines: [line] } } }
