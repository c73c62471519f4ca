// The page's text fields. What's typed counts once it's entered or the focus leaves, and Escape
// drops it.
import browser

// A tooltip that's showing takes the press of Escape for itself, so the release counts too.
pub view TextField(text: Str, on.enter: Text, ...input) {
  <input
    ...
    value={text}
    on.change={on.enter(value)}
    on.keydown.escape={put_back(text)}
    on.keyup.escape={put_back(text)}
  />
}

fn put_back(text: Str) {
  field = document.active_element?.as<HTMLInputElement>() else return
  field.value = text

  // Stet holds back a field's new values until the typist leaves it. The focus then comes back, so
  // that further keys aren't taken for shortcuts.
  field.blur()
  field.focus(prevent_scroll: true)
}
