// The bar at the foot of a form, which says whether it can be sent and holds its buttons.
// verdict_bar.css has its layout, and says how the sizes go together.
import browser
import editing { Draft }
import /share/panel { Words }

// `all_well` is what it says when there's no problem.
pub view VerdictBar(problem: Text?, all_well: Str, children: view(), ...div) {
  <div class="verdict-bar" ...>
    if problem is some(reason) {
      <p id="verdict" class="status danger" role="status">{reason}</p>
    } else {
      <p id="verdict" class="status success" role="status">{all_well}</p>
    }
    children()
  </div>
}

// The bar of the form #editor. It stays in view, and clear of the field of `words` that has the
// focus.
pub view PinnedVerdictBar(problem: Text?, all_well: Str, words: Draft<Words>, children: view()) {
  // A phone's keyboard covers the foot of the window, so the bar has to sit above it.
  var keyboard_height = 0.0

  fn follow_keyboard(bar: HTMLElement) {
    if not Window.matches_media("(any-pointer: coarse)") { return }
    viewport = window.visual_viewport else return
    viewport.on_resize(_ => @keyboard_height = rise(bar, viewport))
    viewport.on_scroll(_ => @keyboard_height = rise(bar, viewport))
  }

  // Typing makes a field taller, and a new verdict can make the bar taller. Neither may leave the
  // field under the bar.
  task keep_field_clear {
    restart on words, problem, @keyboard_height

    for (id, has_focus) in Window.find("#editor textarea", "id") {
      if has_focus { Window.scroll_into_view(id) }
    }
  }

  <VerdictBar
    problem={problem}
    all_well={all_well}
    style.--keyboard="{@keyboard_height}px"
    on.mount={follow_keyboard(element)}
  >
    children()
  </VerdictBar>
}

// In pixels, for the top bar and a few rows of text.
const room_to_type = 150.0

// How far the bar has to rise to clear the keyboard. It stays down if it would cover the field.
// Zooming in also hides part of the window, but the bar shouldn't follow that.
fn rise(bar: HTMLElement, viewport: VisualViewport) -> F64 {
  if viewport.scale > 1.01 or viewport.height < F64(bar.offset_height) + room_to_type { return 0.0 }
  F64(window.inner_height) - viewport.offset_top - viewport.height
}
