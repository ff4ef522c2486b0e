// What's still unexplained between two panels.
import /share/cast { Cast }
import /share/continuity { Gap }
import /share/scene { Change }
import /share/way { Rule }
import /share/wording
import ./art/figures { Portrait }
import ./art/shapes { Token }

pub view GapHeading(gap: Gap, title: Str) {
  <div class="gap-heading">
    <h3>{title}</h3>
    if gap.spare() < 0 {
      <span class="badge danger">"{-gap.spare()} too many"</span>
    } else if gap.spare() == 0 {
      <span class="badge warning">"No room to spare"</span>
    } else {
      <span class="badge success">"Room for {gap.spare()} more"</span>
    }
  </div>
}

pub view GapList(cast: Cast, gap: Gap) {
  if gap.changes.is_empty() { <p class="muted">"Nothing has to change."</p> }
  <ul class="changes">
    for i, change in gap.changes key i { <li><ChangeText cast={cast} change={change}/></li> }
  </ul>
}

// Without the rule, a list has just what differs, and there's no choice of way to speak of.
pub view OneWayNote(rule: Rule, gap: Gap) {
  if rule is :face_to_face and not gap.changes.is_empty() {
    <small class="muted one-way">"This is only one way. Writers may take any that fits."</small>
  }
}

pub view RuleNote(rule: Rule) {
  if rule is :face_to_face {
    <p id="rule"><span class="badge">"Face to face"</span>" {wording.face_to_face_rule}"</p>
  }
}

pub view ChangeText(cast: Cast, change: Change) {
  match change {
    :moves(character, _, _) => <Portrait figure={cast.characters[character].figure}/>
    :changes_hands(object, _, _) => <Token shape={cast.objects[object].shape}/>
  }
  <span>{wording.describe(cast, change)}</span>
}
