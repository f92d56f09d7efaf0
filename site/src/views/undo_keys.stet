// A browser can keep one list of typing to undo for the whole page, so Ctrl+Z would change
// whichever field was typed in last.
import browser

// The browser sends this event to the field that it's about to change, whatever keys were pressed.
pub fn keep_undo_to_the_focus(event: TextEvent) {
  if event.input_type is "historyUndo" | "historyRedo" {
    field = browser.event_of(event.handle)?.target?.as<Element>()
    if field != document.active_element { event.prevent_default() }
  }
}

// After a drag from one field to another, Ctrl+Z in the first would change the second.
pub fn keep_text_in_its_field(event: PointerEvent) {
  field = browser.event_of(event.handle)?.target?.as<HTMLInputElement>()
  if field is not none { event.prevent_default() }
}
