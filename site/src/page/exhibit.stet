// The running visit as the page's views know it: they read its report, and send it commands.
import ../visit/command { Command }
import ../visit/notice { Notice }
import ../visit/report { Report }
import ../visit/visit { Visit }
import ./gpu_watch

// It's none while there's no GPU, and then nothing lies over the map.
pub var report: Report? = none
pub var open_notice: Notice? = none

var commands: List<Command> = []

// The command is obeyed at the start of the next frame. A notice doesn't wait for that, but comes
// and goes at once.
pub fn send(command: Command) {
  @open_notice = notice.after(command, @open_notice, @report?.has_dynamite == true)
  if gpu_watch.has_gpu == true { @commands.push(command) }
}

pub fn take_commands() -> List<Command> { replace(edit @commands, []) }

pub fn show(visit: Visit) {
  @report = Report.of(visit)
  @open_notice = visit.notice
}

pub fn show_nothing() { @report = none }
