// The first screen, which has the reader's claims and the shelves of strips.
import icons { Icon }
import router
import widgets/tabs
import /share/wording { number }
import /src/shelves { Cover, Shelf }
import ./drawing { Thumbnail }
import ./layout { Shell }
import ./names { MemberName }

table name(shelf: Shelf) -> Str {
  :unfinished => "Needing writers"
  :finished   => "Finished"
  :mine       => "Yours"
}

table when_empty(shelf: Shelf) -> Str {
  :unfinished => "No strip needs a writer just now."
  :finished   => "No strip has been finished yet."
  :mine       => "The strips that you host or write in will be here."
}

view HomeScreen(shelf: Shelf = :unfinished, before: Text? = none) at "/" in Shell {
  live covers = await Server.shelves.list(shelf, before)
  live claims = await Server.shelves.my_claims()

  <header>
    <hgroup>
      <h1>"What happened in between?"</h1>
      <p>
        "Each strip starts with only its first and last panels. Claim an empty one, and explain a little."
      </p>
    </hgroup>
  </header>
  for own in @claims {
    <a class="own-claim" href="/strips/{own.strip_id}/panels/{number(own.position)}">
      <Icon name={icons.pencil_line}/>
      <span>"Keep writing panel {number(own.position)} of " <b>{own.title}</b></span>
    </a>
  }
  <tabs.Tabs
    id="shelves"
    aria-label="Shelves"
    items={Shelf.all}
    selected={shelf}
    on.select={router.replace("/?shelf={value.name}")}
  >
    view label(tab) { {name(tab)} }
  </tabs.Tabs>
  <tabs.Panel id="shelves">
    if @covers.items.is_empty() {
      <div class="empty">
        <p>{when_empty(shelf)}</p>
        <a class="button primary" href="/host">"Start one"</a>
      </div>
    }
    <ul class="covers">
      for cover in @covers.items { <CoverCard cover={cover}/> }
    </ul>
  </tabs.Panel>
  <nav class="row">
    if before is not none { <a href="/?shelf={shelf.name}">"Newest strips"</a> }
    if @covers.next is some(next) {
      <a href="/?shelf={shelf.name}&before={next}" class="end">"Older strips"</a>
    }
  </nav>
}

view CoverCard(cover: Cover) {
  live unwritten = cover.stages.count(stage => stage is not :written)
  live open = cover.stages.count(stage => stage is :open)

  <li class="cover card">
    <div class="ends">
      <Thumbnail cast={cover.cast} scene={cover.opening}/>
      <span class="between" aria-hidden="true">
        if @unwritten > 0 { "?" } else { "…" }
      </span>
      <Thumbnail cast={cover.cast} scene={cover.ending}/>
    </div>
    <h2><a href="/strips/{cover.id}">{cover.heading.title}</a></h2>
    <p class="blurb">{cover.heading.premise}</p>
    <span class="pips" aria-hidden="true">
      for i, stage in cover.stages key i { <i class={stage.name}></i> }
    </span>
    <div class="row">
      <small class="muted">"Hosted by " <MemberName name={cover.host}/></small>
      if @unwritten == 0 {
        <span class="badge success end">"Finished"</span>
      } else if @open == 0 {
        <span class="badge end">"Being written"</span>
      } else {
        <span class="badge primary end">"{@open.with_noun("panel", "panels")} open"</span>
      }
    </div>
  </li>
}
