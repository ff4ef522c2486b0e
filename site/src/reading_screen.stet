// A strip with nothing around it, as a comic or as a script, to read, print or take away.
import browser
import icons { Icon }
import widgets/tabs
import /src/strips { ShownStrip }
import ./drawing { Drawing }
import ./layout { Shell }
import ./names { MemberName }
import ./script { Piece, credits, lines_to_show, script }

table Format | label: Str {
  comic      | "Comic"
  script     | "Script"
}

view ReadingScreen(id: Text, edit format: Format = :comic) at "/strips/{id}/read" in Shell {
  live strip = await Server.strips.get(id)

  <title>{@strip.heading.title}</title>
  <div class="row tools">
    <a class="back" href="/strips/{id}"><Icon name={icons.arrow_left}/>"Back to the strip"</a>
    <button class="ghost end" on.click={Window.print()}><Icon name={icons.printer}/>"Print"</button>
    <button
      class="ghost"
      on.click={Files.download(File([script(@strip)], "{@strip.heading.title}.txt"))}
    >
      <Icon name={icons.download}/>
      "Download the script"
    </button>
  </div>
  <tabs.Tabs
    id="format"
    class="tools"
    aria-label="Format"
    items={Format.all}
    selected={@format}
    on.select={@format = value}
  >
    view label(tab) { {tab.label} }
  </tabs.Tabs>
  <tabs.Panel id="format">
    match @format {
      :comic => <Comic strip={@strip}/>
      :script => <Script strip={@strip}/>
    }
  </tabs.Panel>
}

// Each line is an element of its own, so that one that wraps can go on further in than any starts.
view Script(strip: ShownStrip) {
  <pre class="sheet script">
    for i, line in lines_to_show(strip) key i {
      <span class="line {line.kind.name}">
        <span class="indent">{line.kind.indent}</span>
        <Pieces pieces={line.pieces}/>
        "\n"
      </span>
    }
  </pre>
}

view Comic(strip: ShownStrip) {
  <article class="sheet">
    <h1>{strip.heading.title}</h1>
    if not strip.heading.premise.is_blank() { <p>{strip.heading.premise}</p> }
    <ol class="comic" class.in-pairs={strip.slots.size == 4}>
      for slot in strip.slots {
        <li>
          if slot.status is :written(written) {
            <Drawing cast={strip.cast} panel={written.panel}/>
          } else {
            <p class="missing">"Not written yet"</p>
          }
        </li>
      }
    </ol>
    <p id="credits"><Pieces pieces={credits(strip)}/></p>
  </article>
}

view Pieces(pieces: [Piece]) {
  for i, piece in pieces key i {
    match piece {
      :words(words) => { {words} }
      :name(name) => <MemberName name={name}/>
    }
  }
}
