// A switch has no key but Space, so it keeps that from the page, where it means Play.
pub view Switch(label: Str, is_on: Bool, on.flip: Bool) {
  <label style.font-size="0.8rem">
    <input
      type="checkbox"
      role="switch"
      checked={is_on}
      on.change={on.flip(checked)}
      on.keydown.space={event.stop_propagation()}
    />
    {label}
  </label>
}
