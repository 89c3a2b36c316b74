// The frame loop, which owns the visit, runs it and has it drawn.
import ../draw/scene { Scene }
import ../valley/opening
import ../visit/visit { Visit }
import ./exhibit
import ./gpu_watch
import ./panel
import ./scores
import ./stage

// A hidden tab gets no frames, so the time that one frame can cover is limited.
const longest_frame_ms = 250.0

// Only the scene is on the GPU, so the drive outlives the loss of one.
task play {
  run while stage.canvas is some(canvas)

  // Each frame is drawn before the next is run, so no log is plucked on an unseen preview.
  claim before Visit.run_frame {
    after Visit.run_frame(shown) returned _ { Scene.draw(visit: shown) called }
  }

  // Only the score that a frame has just given goes on the board, and only once.
  claim before scores.record(score) {
    last Visit.run_frame returned some(score)
      and after scores.record returned _ { Visit.run_frame called }
  }

  var visit = Visit(opening.under_way(opening.first_seed))

  // A scene is good for one spring on one GPU. The losses are counted, since a GPU can go and come
  // back between two frames.
  var scene: Scene? = none, made_for = (visit.spring, gpu_watch.losses)
  var last_frame = await Window.next_frame()
  loop {
    now = await Window.next_frame()
    seconds = F32(min(now - last_frame, longest_frame_ms) / 1000.0)
    last_frame = now
    if gpu_watch.has_gpu != true {
      exhibit.show_nothing()
      continue
    }

    if visit.run_frame(exhibit.take_commands(), seconds) is some(score) {
      scores.record(score)
      stage.let_go()
    }

    exhibit.show(visit)
    if visit.is_deserted() {
      stage.go_to_opening_view()
      panel.fold_table()
    }

    needed_for = (visit.spring, gpu_watch.losses)
    if scene is none or made_for != needed_for { (scene, made_for) = (Scene(visit), needed_for) }
    if edit scene is some(ready) { stage.draw(canvas, edit ready, visit) }
  }
}
