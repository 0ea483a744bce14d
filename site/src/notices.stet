// Short notices, which go away by themselves.
import widgets/toasts { Kind }

// A notice can be dismissed early, or stay while the pointer is on it. So this looks at the page to
// see whether the same one is still there.
pub fn show(text: Str, kind: Kind = :info) {
  if Window.find(".toast", "").any(((shown, _)) => shown.contains(text)) { return }
  toasts.show(text, kind: kind)
}
