// A double click or a held Enter is one press to the player. By the time that it repeats, the page
// may have changed under it, so a control that spends something acts only on the first.

pub fn is_repeated(click: PointerEvent) -> Bool { click.click_count > 1 }

pub fn ignore_if_held(key: KeyEvent) {
  if key.repeat { key.prevent_default() }
}
