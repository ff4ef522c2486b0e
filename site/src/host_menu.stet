// What a host can do to a strip as a whole.
import calls
import editing { Draft }
import icons { Icon }
import router
import widgets/dialog
import widgets/menus
import /src/strips { ShownStrip }
import ./hosting_screen { HeadingFields }
import ./shown_strip

pub view HostMenu(strip: ShownStrip) {
  live decision = calls.deciding_on(strip.loss)
  var is_editing = false

  action delete() {
    skip if running

    detail: Text =
      "All {shown_strip.written_count(strip)} of its panels will be lost, for everyone."
    if await dialog.confirm("Delete this strip?", detail, accept: "Delete", is_destructive: true) {
      await Server.strips.delete(@decision.seen)
      router.push("/")
    }
  }

  <menus.Menu class="icon" aria-label="Manage the strip">
    view label() { <Icon name={icons.ellipsis}/> }
    <menus.MenuItem on.click={@is_editing = true}>"Edit title and premise"</menus.MenuItem>
    <menus.MenuItem on.click={delete()}>"Delete the strip"</menus.MenuItem>
  </menus.Menu>
  if @is_editing {
    <HeadingDialog strip={strip} on.close={@is_editing = false}/>
  }
}

view HeadingDialog(strip: ShownStrip, on.close) {
  var draft = Draft.of(strip.heading)

  <dialog.Dialog aria-label="Edit title and premise" on.close={on.close()}>
    <form
      edits={edit @draft}
      key={strip.id}
      on.submit={
        await Server.strips.retitle(strip.id, form)
        on.close()
      }
    >
      <h2>"Edit title and premise"</h2>
      <HeadingFields heading={edit @draft}/>
      <footer>
        <button type="button" on.click={on.close()}>"Cancel"</button>
        <button class="primary">"Save"</button>
      </footer>
    </form>
  </dialog.Dialog>
}
