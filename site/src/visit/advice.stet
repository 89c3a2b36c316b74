// What the panel tells a visitor to do next.
import ../rules/ledger { Timber }
import ./report { Report }

pub table Advice | line: Str {
  resume_fuse    | "The fuse is lit. Press Resume (▷) to set it off."
  stand_back     | "The fuse is lit. Stand back!"
  resume         | "The river is paused. Press Resume (▷) to go on."
  take_over      | "The crew is driving. Touch anything to take over."
  pluck          | "This log holds the whole jam. Pluck it!"
  follow_thread  | "Follow the blue thread to the key log."
  mind_boom      | "A swamped boom sends logs to the wrong mill."
  point_at_jam   | "Point at a jam, and find the log that holds it together."
  open_dam       | "Open a dam to float more logs off the banks."
  wait           | "The last logs are on their way to the mills."
  done           | "The drive is in."
}

// A narrows soon jams again, so if every jam came first, the advice would hardly ever get to the
// dams. While there are logs on the banks, only a jam of more than this does.
const small_jam = 500

pub fn Advice.given(report: Report) -> Advice {
  if report.is_fuse_lit {
    return if report.is_paused { :resume_fuse } else { :stand_back }
  }

  if report.is_paused { return :resume }
  if report.is_crew_driving { return :take_over }
  if report.preview is some(shown) {
    return if shown.is_key { :pluck } else { :follow_thread }
  }

  if report.booms.any(boom => boom.is_swamped()) { return :mind_boom }
  if report.jams.any(jam => jam.count > small_jam) { return :point_at_jam }
  if report.accounts.any(account => account.banked > 0) { return :open_dam }
  if report.accounts.any(account => account.jammed > 0) { return :point_at_jam }
  if report.accounts.any(account => account.afloat > 0) { return :wait }

  :done
}

// The advice never sends a visitor to bare banks, or to a jam when there's none.
pub proof fn sends_only_where_logs_are(report: Report, logs: [Timber]) {
  require report.agrees_with(logs)

  spec advice = Advice.given(report)
  claim if advice is :open_dam { logs.any(log => log.place is :banked) }
  claim if advice is :point_at_jam | :follow_thread | :pluck {
    logs.any(log => log.place is :jammed(_, _))
  }
}

// Unless something more pressing comes first, the advice goes by the logs that are left.
pub proof fn leads_to_the_end(report: Report, logs: [Timber]) {
  require report.agrees_with(logs)

  spec advice = Advice.given(report)
  spec is_pressing = report.is_fuse_lit
    or report.is_paused
    or report.is_crew_driving
    or report.preview is not none
    or report.booms.any(boom => boom.is_swamped())
  claim if is_pressing {
    advice is not :open_dam | :point_at_jam | :wait | :done
  } else if logs.any(log => log.place is :banked) {
    advice is :open_dam | :point_at_jam
  } else if logs.any(log => log.place is :jammed(_, _)) {
    advice is :point_at_jam
  } else if logs.any(log => log.place is :afloat) {
    advice is :wait
  } else {
    advice is :done
  }
}
