// Draws a panel from its scene and its words.
import /share/cast { Cast }
import /share/panel { Line, Panel }
import /share/scene { Scene }
import ./art/figures { FigureDrawing }
import ./art/scenery { Scenery, sky }
import ./art/shapes { Token }
import ./staging
import ./staging { StageSet }

pub view Drawing(cast: Cast, panel: Panel, is_small: Bool = false) {
  live sets = staging.sets(cast, panel.scene)
  live words = panel.words.tidied()

  <div class="drawing" class.thumbnail={is_small}>
    <div class="panel">
      <div class="backdrops">
        for set in @sets {
          backdrop = cast.places[set.place].backdrop
          <div style.flex-grow="{set.characters.size}" style.background-color={sky(backdrop)}>
            <Scenery backdrop={backdrop} class="scenery"/>
          </div>
        }
      </div>
      if not @words.caption.is_empty() { <p class="caption">{@words.caption}</p> }
      <div class="balloons">
        for i, line in @words.lines key i {
          <Balloon cast={cast} scene={panel.scene} line={line}/>
        }
      </div>
      <div class="stage">
        for set in @sets { <Players cast={cast} panel={panel} set={set}/> }
      </div>
    </div>
  </div>
}

// Just the scene, with no words or names.
pub view Thumbnail(cast: Cast, scene: Scene) {
  <Drawing cast={cast} panel={Panel { scene }} is_small={true}/>
}

view Balloon(cast: Cast, scene: Scene, line: Line) {
  <p
    class="balloon {line.tone.name}"
    style.--across="{staging.percent_across(cast, scene, line.speaker)}%"
  >
    <b>
      {cast.characters[line.speaker].name}
      <span class="sr-only">" {line.tone.name}: "</span>
    </b>
    {line.text}
  </p>
}

view Players(cast: Cast, panel: Panel, set: StageSet) {
  <div
    class="set"
    style.flex-grow="{set.characters.size}"
    role="img"
    aria-label={staging.describe(cast, panel.scene, set)}
  >
    <div class="players">
      for character in set.characters {
        held = staging.objects_held(panel.scene, character)
        <div class="player">
          <FigureDrawing
            class="figure"
            figure={cast.characters[character].figure}
            tone={staging.tone_of(panel.words, character)}
            is_holding={not held.is_empty()}
          />
          <div class="held">
            for object in held {
              <Token shape={cast.objects[object].shape} title={cast.objects[object].name}/>
            }
          </div>
          <Nameplate class="name" name={cast.characters[character].name}/>
        </div>
      }
    </div>
    <Nameplate class="place" name={cast.places[set.place].name}/>
  </div>
}

// A crowded panel cuts a long name short, so pointing at it shows the whole.
view Nameplate(name: Str, ...span) {<span title={name} ...>{name}</span>}
