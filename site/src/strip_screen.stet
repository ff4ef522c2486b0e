// One strip, with its written panels and those that are still to come.
import /share/wording { number }
import /src/strips
import ./drawing { Drawing }
import ./layout { Shell }

view StripScreen(id: Text) at "/strips/{id}" in Shell {
  live strip = await Server.strips.get(id)

  <title>{@strip.heading.title}</title>
  <h1>{@strip.heading.title}</h1>
  <ol class="comic">
    for slot in @strip.slots {
      <li id="panel-{number(slot.position)}">
        if slot.status is :written(written) { <Drawing cast={@strip.cast} panel={written.panel}/> }
      </li>
    }
  </ol>
}
