// Three people work on one strip at random, and after each step the server has to agree with a
// plain model of NOTES.md. The model calls none of the code that it checks.
import calls { Edit, Seen }
import random
import server/scenarios { TestClient, kill, start, wait }
import ../share/continuity { can_be_played_out }
import ../share/panel { Panel, Words }
import ../share/samples { sample_panel, sample_setup }
import ../share/way { Rule }
import ./account { joined, signed_in }
import ./main { play }
import ./panels
import ./people
import ./server_helpers { hosted, offers, outline }
import ./shelves
import ./strips
import ./strips { Occupant }

with scenarios

const length = 5

type Person = ann | bo | cy  // Ann is the host.

type Step = reserve | renew | hand_in(Panel) | reword(Words) | clear | put_back

type ModelSlot = empty | held(by: Person, minutes_idle: Int) | written(by: Person, panel: Panel)

data Removal { taker: Person, writer: Person, panel: Panel }

type Model { rule: Rule, slots: List<ModelSlot>, removals: List<Removal?> }

fn Model.new(rule: Rule) -> Model {
  var slots = List.filled(length, ModelSlot.empty)
  slots[0] = :written(:ann, sample_setup().opening)
  slots[length - 1] = :written(:ann, sample_setup().ending)
  Model { rule, slots, removals: List<Removal?>.filled(length, none) }
}

fn ModelSlot.is_held_by(self, who: Person) -> Bool { self is :held(by, _) and by == who }

fn ModelSlot.panel(self) -> Panel? {
  if self is :written(_, panel) { panel } else { none }
}

fn ModelSlot.is_free(self) -> Bool { self is :empty or (self is :held(_, idle) and idle >= 30) }

// Nobody's role changes here, so whoever took a panel out would still be allowed to.
fn Model.is_offered(self, who: Person, at: Size) -> Bool {
  @removals[at]?.taker == who and @slots[at].is_free()
}

fn Model.fits(self, at: Size, panel: Panel) -> Bool {
  var scenes = @slots.map(it => it.panel()?.scene)
  scenes[at] = panel.scene
  can_be_played_out(@rule, scenes)
}

// Returns whether the step is accepted.
fn Model.take_step(edit self, who: Person, at: Size, step: Step) -> Bool {
  (slot, is_end) = (copy @slots[at], at == 0 or at == length - 1)
  match step {
    :reserve => {
      if not (slot.is_held_by(who)
          or (slot.is_free() and not @slots.any(it => it.is_held_by(who)))) {
        return false
      }

      @slots[at] = :held(who, 0)
    }
    :renew => if slot.is_held_by(who) { @slots[at] = :held(who, 0) }
    :hand_in(panel) => {
      if not slot.is_held_by(who) or panel.words == Words {} or not @fits(at, panel) {
        return false
      }

      @slots[at] = :written(who, panel)
      @removals[at] = none
    }
    :reword(words) => {
      :written(by, panel) = slot else return false
      if by != who or (words == Words {} and not is_end) { return false }
      @slots[at] = :written(who, Panel { scene: panel.scene, words })
    }
    :clear => {
      // For an empty place, they name a claim of Ann's. Only she would be giving that back.
      (:held(by, _) | :written(by, _)) = slot else return who == :ann
      if is_end or (by != who and who != :ann) { return false }
      if slot is :written(_, panel) { @removals[at] = Removal { taker: who, writer: by, panel } }
      @slots[at] = :empty
    }
    :put_back => {
      removal = copy @removals[at] else return false
      if not (@is_offered(who, at) and @fits(at, removal.panel)) { return false }
      @slots[at] = :written(removal.writer, removal.panel)
      @removals[at] = none
    }
  }

  true
}

fn Model.wait(edit self, minutes: Int) {
  for edit slot in @slots {
    if slot is :held(by, idle) { slot = :held(by, idle + minutes) }
  }
}

fn Model.outline(self, reader: Person) -> List<Text> {
  @slots.map(slot => match slot {
    :held(by, idle) if idle < 30 or by == reader => "held by {by.name}"
    :written(by, _) => "by {by.name}"
    else => "open"
  })
}

// Sends a step as an up-to-date screen would, whether or not the page would offer it.
fn is_accepted(client: TestClient, id: Str, at: Size, step: Step, saved: Occupant) -> Bool {
  reply = match step {
    :reserve => client.post_call(Server.panels.reserve(id, at))
    :renew => client.post_call(Server.panels.renew(id, at))
    :hand_in(panel) => client.post_call(Server.panels.hand_in(id, at, panel))
    :reword(words) => {
      change = Edit.of(saved.panel?.words else Words {}, words)
      client.post_call(Server.panels.reword(id, at, change))
    }
    :clear => client.post_call(Server.panels.clear(Seen.of(saved)))
    :put_back => client.post_call(Server.panels.put_back(Seen.of(saved)))
  }

  // A rule of the store that had to step in would give 500.
  expect reply.status() < 500
  reply.status() == 200
}

fn expect_agreement(client: TestClient, reader: Person, id: Str, model: Model) {
  expect outline(client, id) == model.outline(reader)
  shown = client.send(Server.strips.get(id)).slots.map(slot => match slot.status {
    :written(written) => some(written.panel)
    else => none
  })

  expect shown == model.slots.map(slot => slot.panel())
  expect offers(client, id)
    == List<Size>.filled_by(length, at => at).filter(at => model.is_offered(reader, at))
  expect client.send(Server.shelves.my_claims()).first()?.position
    == model.slots.find_where(slot => slot.is_held_by(reader))
  is_finished = model.slots.all(slot => slot is :written(_, _))
  expect client.send(Server.shelves.list(:finished, none)).items.size == Int(is_finished)
}

fn draw_step(edit rng: random.Rng, number: Int) -> Step {
  panel = sample_panel(rng.below(2), 1 + rng.below(2), rng.below(2), "Step {number}.")
  words = if rng.below(6) == 0 { Words {} } else { copy panel.words }
  match rng.below(15) {
    0..=3 => :reserve
    4 => :renew
    5..=8 => :hand_in(Panel { ..panel, words })
    9 | 10 => :reword(words)
    11 | 12 => :clear
    else => :put_back
  }
}

test "the server agrees with a plain model of a strip" {
  set_time_limit(120s)
  (seed, rule) = (each(0..16), each(Rule.anywhere, Rule.face_to_face))
  play(() => {
    clients = Person.all.map(person => joined(person.name))
    id = hosted(clients[0], length: length, rule: rule)
    members = signed_in("admin").send(Server.people.list())
    user_ids = Person.all.map(person => {
      members.first_where(it => it.name == person.name)?.id else panic("they've joined")
    })

    var model = Model(rule), rng = random.new(u64(seed))
    for number in 0..190 {
      // No sum of these is 30, where the time that the calls take would decide.
      if rng.below(6) == 0 {
        minutes = [11, 29][rng.below(2)]
        wait(1m * minutes)
        model.wait(minutes)
      }

      if rng.below(50) == 0 {
        kill()
        start([])
      }

      // Most steps are by whoever has the panel, or took it out, or few would be accepted.
      (drawn, step) = (rng.below(length), draw_step(edit rng, number))
      at = if step is :put_back and model.removals[drawn] is none {
        model.removals.find_where(it => it is not none) else drawn
      } else {
        drawn
      }

      removal = if step is :put_back { copy model.removals[at] } else { none }
      owner = if model.slots[at] is :held(by, _) | :written(by, _) { by } else { Person.ann }
      who = if (model.slots[at] is :empty and removal is none) or rng.below(3) == 0 {
        Person.all[rng.below(3)]
      } else {
        removal?.taker else owner
      }

      saved = Occupant {
        strip_id: id,
        position: at,
        writer_id: user_ids[Int(removal?.writer else owner)],
        panel: if removal is some(it) { it.panel } else { model.slots[at].panel() },
      }

      expect is_accepted(clients[Int(who)], id, at, step, saved) == model.take_step(who, at, step)
      reader = Person.all[rng.below(3)]
      expect_agreement(clients[Int(reader)], reader, id, model)
    }
  })
}
