// The notices that hold the river still, and the commands that open and close them.
import ../rules/score { Score }
import ./command { Command }

// "The drive is in" isn't one of these. The crew counts the river's steps until it starts the next
// spring, so the river has to run on under that result, which shows whenever the valley is done.
pub type Notice = help | offer | dynamite | shift_over(Score)

// Which notice is open once a command has been obeyed.
pub fn after(command: Command, open: Notice?, has_dynamite: Bool) -> Notice? {
  match command {
    :open_help => :help
    :offer_shift => :offer
    :offer_dynamite if has_dynamite => :dynamite
    :blast(_) if has_dynamite => none
    :close_notice | :start_shift => none
    else => open
  }
}
