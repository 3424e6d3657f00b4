// A press counts as it goes down. By the time it comes up, the next word may be out, or an answer
// that was pressed too soon may have become ready.

pub fn is_press(event: PointerEvent) -> Bool { event.button == 0 }

pub view InstantButton(children: view(), on.press, ...button) {
  <button
    on.pointerdown={if is_press(event) { on.press() }}
    on.keydown.enter={if event.repeat { event.prevent_default() }}
    on.click={
      // A click with no count comes from a key or a screen reader, so no pointer went down.
      if event.click_count == 0 { on.press() }
    }
    ...
  >
    children()
  </button>
}
