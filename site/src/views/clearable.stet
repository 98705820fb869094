// What the fields for sign-ups and ad spend share: each takes a value, or is cleared by a blank.
import widgets/toasts

// Saves what `read` makes of the text, or none for a blank. Anything else is refused, and changes
// nothing. That includes "~600" and "-", which the grid reads as blanks, but would erase an entry
// here.
pub fn submit<T>(text: Str, read: fn(Str) -> T?, refusal: Str, save: fn(T?)) {
  entered = read(text)
  if entered is none and not text.is_blank() { return toasts.show(refusal, kind: :error) }
  save(entered)
}
