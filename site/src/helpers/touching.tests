// What a visitor does while a notice is up.
import test_tabs { BrowserTab, css }

pub type Touch =
  | key(Text)
  | wheel
  | tap_on_heading
  | click_on_words
  | click_on_button(Text)
  | click_outside
  | tap_outside
  | drag_outside

// This is on the darkened map, in pixels from the notice's top left corner.
const outside = (-50.0, 50.0)

pub fn point_outside(tab: BrowserTab) { tab.point_at(css("dialog"), outside.0, outside.1) }

// No frame runs, so the test says how long to wait.
pub fn Touch.make(self, tab: BrowserTab) {
  match self {
    :key(name) => tab.press(name)
    :wheel => tab.scroll_by(css("dialog h2"), 0.0, 50.0)
    :tap_on_heading => tab.tap(css("dialog h2"))
    :click_on_words => tab.click(css("dialog > p"))
    :click_on_button(label) => tab.click(label)
    :click_outside | :drag_outside => {
      point_outside(tab)
      tab.pointer_down()
      if self is :drag_outside {
        tab.point_at(css("dialog"), outside.0 - 70.0, outside.1 + 40.0)
      }

      tab.pointer_up()
    }
    :tap_outside => {
      tab.finger_down(css("dialog"), outside.0, outside.1)
      tab.finger_up()
    }
  }
}

// Every notice stays up for these. The key is a dam's shortcut, which mustn't work behind it.
pub const touches_while_reading: List<Touch> = [:tap_on_heading, :key("1"), :wheel]

// A visitor may do these before seeing that a result has come up. A press may move the focus, so
// Space and Enter follow each one.
pub const accidents: List<Touch> = [
  Touch.key("space"), :key("enter"), :click_outside, :tap_outside, :drag_outside, :click_on_words,
].flat_map(touch => [touch, :key("space"), :key("enter")])

// Each of these closes a notice that isn't a result.
pub fn ways_out(button: Str) -> List<Touch> {
  [:click_on_button(button), :key("escape"), :click_outside]
}
