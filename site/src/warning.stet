import widgets/toasts

// A warning has no time limit, since the tab may have opened out of sight. It goes when the player
// dismisses it, or when the task that's waiting for it stops.
pub fn show(text: Str) {
  _ = await toasts.show_with_button(text, "OK", kind: :warning, duration: 0s)
}
