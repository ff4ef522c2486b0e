// The first screen, which lists the strips.
import ./layout { Shell }
import ../../src/shelves

view HomeScreen(before: Text? = none) at "/" in Shell {
  live covers = await Server.shelves.list(before)

  <h1>"Strips"</h1>
  if @covers.items.is_empty() { <p class="empty">"There are no strips yet."</p> }
  <ul class="list">
    for cover in @covers.items { <li>"{cover.heading.title}, hosted by {cover.host}"</li> }
  </ul>
}
