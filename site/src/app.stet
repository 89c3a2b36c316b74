// The page: the valley fills the window, and everything else lies over it.
import ./page/signs { Signs }
import ./page/stage { Stage }

view Page() {
  <main class="dark">
    <Stage/>
    if stage.report is some(report) { <Signs report={report}/> }
  </main>
}
