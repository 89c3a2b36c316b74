// Only the map zooms. style.css keeps fingers from magnifying the page, and this does the rest.
import browser

// A trackpad's pinch comes as a turn of the wheel with Ctrl, which no style keeps from magnifying
// the page. This listens to the whole document, so as to hear one on a notice too.
pub fn refuse() {
  document.on_wheel(
    event => if event.ctrl_key { event.prevent_default() },
    capture: true,
    passive: false,
  )
}
