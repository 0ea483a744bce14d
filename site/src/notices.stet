// Short notices, which go away by themselves.
import widgets/toasts { Kind }

pub table Notice   | kind: Kind | text: Str {
  levels_moved     | :info      | "The levels were set again, so that the water still falls."
  levels_kept      | :info      | "The levels are already set."
  no_levels        | :warning   | "No levels were found that work. Try a stronger pump or wider pipes."
  pumps_off        | :warning   | "No levels can work until a pump is switched on."
  figures_replaced | :warning   | "The figures that you entered were replaced by this type's samples. Undo brings them back."
  link_copied      | :success   | "A link to this loop was copied."
  link_not_copied  | :error     | "This browser wouldn't copy the link."
  link_damaged     | :error     | "That link is damaged, so it wasn't opened."
}

pub fn give(notice: Notice) { show(notice.text, notice.kind) }

// A notice can be dismissed early, or stay while the pointer is on it. So this looks at the page to
// see whether the same one is still there.
pub fn show(text: Str, kind: Kind) {
  if Window.find(".toast", "").any(((shown, _)) => shown.contains(text)) { return }
  toasts.show(text, kind: kind)
}
