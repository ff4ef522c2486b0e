// The notes that a strip's writers leave for each other.
import icons { Icon }
import widgets/dialog
import widgets/relative_time { RelativeTime }
import /src/notes { ShownNote }
import ./names { MemberName }

pub view WritersRoom(strip_id: Text) {
  var before: Text? = none
  live room = Server.notes.list(strip_id, @before)

  <section id="room" class="card stack">
    <h2>"Writers' room"</h2>
    <form
      class="row"
      key={strip_id}
      on.submit={
        await Server.notes.add(strip_id, form)
        form.reset()
        @before = none
      }
    >
      <div>
        <input
          name="text"
          aria-label="Note"
          placeholder="Pitch an idea…"
          autocomplete="off"
          required
        />
      </div>
      <button>"Post"</button>
    </form>
    if @room is some(room) {
      if room.notes.is_empty() { <small class="muted">"There are no notes here."</small> }
      <ul tabindex="-1">
        for note in room.notes { <NoteRow strip_id={strip_id} note={note}/> }
      </ul>
      if @before is not none {
        <button class="link" on.click={@before = none}>"Newest notes"</button>
      }
      if room.next is not none {
        <button class="link" on.click={@before = room.next}>"Older notes"</button>
      }
    }
  </section>
}

view NoteRow(strip_id: Text, note: ShownNote) {
  <li>
    <p>{note.text}</p>
    <small class="muted">
      <MemberName name={note.author}/>
      ", "
      <RelativeTime at={note.at} is_past={true}/>
    </small>
    if note.may_remove {
      <button
        class="ghost icon small"
        aria-label="Remove “{note.text}”"
        on.click={
          if await dialog.confirm(
            "Remove this note?",
            note.text,
            accept: "Remove",
            is_destructive: true,
          ) {
            await Server.notes.remove(strip_id, note.id)
          }
        }
      >
        <Icon name={icons.x}/>
      </button>
    }
  </li>
}
