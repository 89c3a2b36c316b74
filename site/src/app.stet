// The page: the valley fills the window, and everything else lies over it.
import widgets/shortcuts
import widgets/tooltips { Tooltips }
import ./page/exhibit
import ./page/frames
import ./page/keys
import ./page/labels { Labels }
import ./page/magnifying
import ./page/notices { Notices }
import ./page/panel { Panel }
import ./page/scores
import ./page/signs { Signs }
import ./page/stage { Stage }
import ./rules/board { Board }
import ./rules/drive { Drive }
import ./valley/valley { Valley }
import ./visit/crew
import ./visit/visit { Visit }

// No handler can go around what's proved of a frame.
claim never uses Drive.pluck except [Visit.run_frame]
claim never uses Valley.blast except [Visit.run_frame]
claim never uses crew.orders except [Visit.let_crew_act]
claim never uses scores.record except [frames.play]
claim never uses Board.add except [scores.save]

view Page() {
  var listener = shortcuts.Listener()

  // Any press takes over from the crew, even one that does nothing else.
  <main
    class="dark"
    on.mount={magnifying.refuse()}
    on.pointerdown={exhibit.send(:touch)}
    on.keydown={exhibit.send(@listener.press(event, keys.all) else :touch)}
  >
    <Stage/>
    if exhibit.report is some(report) {
      <Signs report={report}/>
      <Labels report={report}/>
      <Panel report={report}/>
      <Notices report={report}/>
    }
    <Tooltips/>
  </main>
}
