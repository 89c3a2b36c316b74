// The canvas: which part of the map it shows, and what the pointer and the keys do on it.
import browser
import graphics
import shading { Vec2, vec2 }
import extra/gestures { Motion }
import extra/zoomable/buttons { Buttons }
import ../draw/scene { Scene }
import ../valley/booms { BoomId }
import ../visit/visit { Visit }
import ./camera { Camera }
import ./exhibit
import ./gpu_watch

pub var camera = Camera()
pub var canvas: HTMLCanvasElement? = none

var pointers = gestures.Pointers()
var held_boom: BoomId? = none

// A press that's still down at 0:00 would go on working the map from under the notice.
pub fn let_go() { (@pointers, @held_boom) = (gestures.Pointers(), none) }

pub fn go_to_opening_view() { @camera.go_to_opening_view() }

pub fn take_focus() { Window.focus("map") }

pub fn draw(canvas: HTMLCanvasElement, edit scene: Scene, visit: Visit) {
  (width, height) = Window.size()
  @camera.resize(width, height)
  graphics.resize_to_display(canvas)
  scene.draw(canvas, @camera.shown(), visit)
}

fn move_camera(motion: Motion) {
  @camera.follow(motion)
  exhibit.send(:touch)
}

fn place_of(event: PointerEvent) -> Vec2 { @camera.to_map(vec2(F32(event.x), F32(event.y))) }

// A finger covers more of the screen than a mouse does.
fn reach_of(event: PointerEvent) -> F32 {
  pixels: F32 = if event.touch { 14 } else { 6 }
  pixels / @camera.scale()
}

// A drag that starts on a boom swings it, and any other moves the map.
fn press_pointer(event: PointerEvent) {
  if event.button != 0 { return }
  @pointers.press(event)
  if exhibit.report is some(shown) {
    @held_boom = booms.find(shown.booms, place_of(event), reach_of(event))
  }

  if @pointers.count() > 1 { @held_boom = none }
}

fn move_pointer(event: PointerEvent) {
  if @pointers.move(event) is some(motion) {
    if @held_boom is some(boom) {
      exhibit.send(:drag_boom(boom, place_of(event)))
    } else {
      move_camera(motion)
    }
  } else if @pointers.count() == 0 {
    exhibit.send(:hover(place_of(event), reach_of(event)))
  }
}

fn lift_pointer(event: PointerEvent) {
  if @pointers.lift(event) { exhibit.send(:tap(place_of(event), reach_of(event))) }
}

fn zoom_by(scale: F64) {
  (width, height) = Window.size()
  move_camera(Motion { x: F64(width) / 2.0, y: F64(height) / 2.0, scale })
}

fn steer_by_key(event: KeyEvent) {
  (width, height) = Window.size()
  if gestures.key(event, F64(width), F64(height)) is some(motion) { move_camera(motion) }
}

pub view Stage() {
  <canvas
    id="map"
    role="img"
    aria-label="A branching river in spring, full of logs"
    tabindex="0"
    class.previewing={exhibit.report?.preview is not none}
    on.mount={@canvas = element}
    on.pointerdown={press_pointer(event)}
    on.pointermove={move_pointer(event)}
    on.pointerup={lift_pointer(event)}
    on.pointercancel={@pointers.cancel(event)}
    on.wheel.prevent={move_camera(gestures.wheel(event, always_zooms: true))}
    on.keydown={steer_by_key(event)}
  ></canvas>
  <Buttons
    can_zoom_in={@camera.can_zoom_in()}
    can_zoom_out={@camera.can_zoom_out()}
    on.zoom={zoom_by(value)}
  />
  if gpu_watch.has_gpu == false { <p class="no-gpu">"This page needs WebGPU."</p> }
}
