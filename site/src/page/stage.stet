// The canvas: it passes input to the valley, and has it run and drawn on each frame.
import browser
import gpu
import graphics
import shading { Vec2, vec2 }
import extra/gestures { Motion }
import extra/zoomable/buttons { Buttons }
import ../draw/scene { Scene }
import ../river/narrows { Narrows }
import ../valley/booms { BoomId }
import ../valley/opening
import ../visit/command { Command }
import ../visit/notice { Notice }
import ../visit/report { Report }
import ../visit/visit { Visit }
import ./camera { Camera }
import ./scores

// A hidden tab gets no frames, so the time that one frame can cover is limited.
const longest_frame_ms = 250.0

pub var camera = Camera()
pub var report: Report? = none
pub var notice: Notice? = none

// This only matters in a window that's so small that the table folds away.
pub var shows_table = false

var screen: HTMLCanvasElement? = none
var has_gpu: Bool? = none
var gpus_lost = 0
var pointers = gestures.Pointers()
var held_boom: BoomId? = none
var commands: List<Command> = []

// The command is obeyed at the start of the next frame.
pub fn send(command: Command) {
  if @has_gpu == true { @commands.push(command) }
}

// A notice comes and goes at once, and from the next frame the visit says which is open.
fn show(shown: Notice?, command: Command) {
  @notice = shown
  send(command)
}

pub fn open_help() { show(:help, :open_help) }

pub fn offer_shift() { show(:offer, :offer_shift) }

pub fn offer_dynamite() { show(:dynamite, :offer_dynamite) }

pub fn blast(place: Narrows) { show(none, :blast(place)) }

pub fn close_notice() { show(none, :close_notice) }

pub fn start_shift() {
  show(none, :start_shift)
  tidy_up()

  // The notice would give the focus back to a button, such as "Give up", for a stray key to press.
  Window.focus("map")
}

pub fn toggle_table() {
  @shows_table = not @shows_table
  send(:touch)
}

// A trackpad's pinch comes as a turn of the wheel with Ctrl, which no style keeps from magnifying
// the page. This listens to the whole document, so as to hear one on a notice too.
pub fn refuse_to_magnify() {
  document.on_wheel(
    event => if event.ctrl_key { event.prevent_default() },
    capture: true,
    passive: false,
  )
}

// A browser may take its GPU away, as after a long sleep, and then have none for a while.
task find_gpu {
  loop {
    @has_gpu = await gpu.start()
    if @has_gpu == true {
      await gpu.lost()
      @has_gpu = none
      @gpus_lost += 1
    }

    await sleep(2s)
  }
}

// Only the scene is on the GPU, so the drive outlives the loss of one.
task play {
  run while @screen is some(canvas)

  // Each frame is drawn before the next is run, so no log is plucked on an unseen preview.
  claim before Visit.run_frame {
    after Visit.run_frame(shown) returned _ { Scene.draw(visit: shown) called }
  }

  // Only the score that a frame has just given goes on the board, and only once.
  claim before scores.record(score) {
    last Visit.run_frame returned some(score)
      and after scores.record returned _ { Visit.run_frame called }
  }

  var visit = Visit(opening.under_way(opening.first_seed))

  // A scene is good for one spring on one GPU. The losses are counted, since a GPU can go and come
  // back between two frames.
  var scene: Scene? = none, made_for = (visit.spring, @gpus_lost)
  var last_frame = await Window.next_frame()
  loop {
    now = await Window.next_frame()
    seconds = F32(min(now - last_frame, longest_frame_ms) / 1000.0)
    last_frame = now
    if @has_gpu != true {
      @report = none
      continue
    }

    if visit.run_frame(replace(edit @commands, []), seconds) is some(score) {
      scores.record(score)
      let_go()
    }

    @report = Report.of(visit)
    @notice = visit.notice
    if visit.is_deserted() { tidy_up() }
    needed_for = (visit.spring, @gpus_lost)
    if scene is none or made_for != needed_for { (scene, made_for) = (Scene(visit), needed_for) }
    if edit scene is some(ready) { draw(canvas, edit ready, visit) }
  }
}

// A press that's still down at 0:00 would go on working the map from under the notice.
fn let_go() { (@pointers, @held_boom) = (gestures.Pointers(), none) }

fn tidy_up() {
  @camera.go_to_opening_view()
  @shows_table = false
}

fn draw(canvas: HTMLCanvasElement, edit scene: Scene, visit: Visit) {
  (width, height) = Window.size()
  @camera.resize(width, height)
  graphics.resize_to_display(canvas)
  scene.draw(canvas, @camera.shown(), visit)
}

fn move_camera(motion: Motion) {
  @camera.follow(motion)
  send(:touch)
}

fn place_of(event: PointerEvent) -> Vec2 { @camera.to_map(vec2(F32(event.x), F32(event.y))) }

// A finger covers more of the screen than a mouse does.
fn reach_of(event: PointerEvent) -> F32 {
  pixels: F32 = if event.touch { 14 } else { 6 }
  pixels / @camera.scale()
}

// A drag that starts on a boom swings it, and any other moves the map.
fn press_pointer(event: PointerEvent) {
  if event.button != 0 { return }
  @pointers.press(event)
  if @report is some(shown) {
    @held_boom = booms.find(shown.booms, place_of(event), reach_of(event))
  }

  if @pointers.count() > 1 { @held_boom = none }
}

fn move_pointer(event: PointerEvent) {
  if @pointers.move(event) is some(motion) {
    if @held_boom is some(boom) {
      send(:drag_boom(boom, place_of(event)))
    } else {
      move_camera(motion)
    }
  } else if @pointers.count() == 0 {
    send(:hover(place_of(event), reach_of(event)))
  }
}

fn lift_pointer(event: PointerEvent) {
  if @pointers.lift(event) { send(:tap(place_of(event), reach_of(event))) }
}

fn zoom_by(scale: F64) {
  (width, height) = Window.size()
  move_camera(Motion { x: F64(width) / 2.0, y: F64(height) / 2.0, scale })
}

fn steer_by_key(event: KeyEvent) {
  (width, height) = Window.size()
  if gestures.key(event, F64(width), F64(height)) is some(motion) { move_camera(motion) }
}

pub view Stage() {
  <canvas
    id="map"
    role="img"
    aria-label="A branching river in spring, full of logs"
    tabindex="0"
    class.aiming={@report?.aim is not none}
    on.mount={@screen = element}
    on.pointerdown={press_pointer(event)}
    on.pointermove={move_pointer(event)}
    on.pointerup={lift_pointer(event)}
    on.pointercancel={@pointers.cancel(event)}
    on.wheel.prevent={move_camera(gestures.wheel(event, always_zooms: true))}
    on.keydown={steer_by_key(event)}
  ></canvas>
  <Buttons
    can_zoom_in={@camera.can_zoom_in()}
    can_zoom_out={@camera.can_zoom_out()}
    on.zoom={zoom_by(value)}
  />
  if @has_gpu == false { <p class="no-gpu">"This page needs WebGPU."</p> }
}
