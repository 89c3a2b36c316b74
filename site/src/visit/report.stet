// The figures that the page shows. The valley is too large to keep in a var, so this is kept
// instead.
import shading { Vec2 }
import ../river/narrows { Narrows, rocks }
import ../rules/ledger { Account, Sawn, Timber, finds_logs }
import ../rules/owners { Owner }
import ../rules/score { Score }
import ../rules/waters { Dam }
import ../valley/booms { Boom }
import ../valley/tangle
import ./shift { JamId }
import ./visit { Release, Visit }

pub data JamReport { key place: Narrows, count: Int, charges_for_hint: Bool }
pub data PreviewReport { place: Narrows, at: Vec2, count: Int, is_key: Bool }
pub data DamReport { key owner: Owner, dam: Dam }
pub data MillReport { key owner: Owner, sawn: Sawn }
pub data ShiftReport { seconds_left: Int, score: Score }

pub data Report {
  dams: List<DamReport>,
  booms: List<Boom>,
  jams: List<JamReport>,
  mills: List<MillReport>,
  preview: PreviewReport?,
  release: Release?,
  accounts: List<Account>,
  shift: ShiftReport?,
  has_dynamite: Bool,
  is_fuse_lit: Bool,
  is_bursting: Bool,
  is_paused: Bool,
  is_crew_driving: Bool,
  is_done: Bool,
}

// It has logs just where there are some, and no jam or preview unless a log is jammed.
pub spec fn Report.agrees_with(self, logs: [Timber]) -> Bool {
  shows_jam = @preview is not none or @jams.any(jam => jam.count > 0)
  finds_logs(@accounts, logs) and (not shows_jam or logs.any(log => log.place is :jammed(_, _)))
}

pub fn Report.of(visit: Visit) -> Report {
  // A running shift's score is the own logs on the mills' signs, less their strays and its hints.
  // The 200 checks `hint_price`, so keep the two apart.
  claim if visit.shift is some(running) {
    result.shift?.score.total()
      == result.mills.sum(mill => mill.sawn.own - mill.sawn.strays) - 200 * running.hinted.size
  }

  claim result.agrees_with(visit.valley.drive.ledger.logs)

  drive = visit.valley.drive
  prove every jam in drive.jams {
    if jam.log_count() > 0 { drive.ledger.logs.any(log => log.place is :jammed(_, _)) }
  }

  Report {
    dams: Owner.all.map(owner => DamReport { owner, dam: visit.valley.waters.dam(owner) }),
    booms: visit.valley.booms,
    jams: Narrows.all.filter_map(place => tangle.jammed_rock(drive, place).map(rock => JamReport {
      place,
      count: drive.jams[rock].log_count(),
      charges_for_hint: visit.shift is some(running)
        and not running.hinted.has(JamId.on(visit.valley, rock)),
    })),
    mills: Owner.all.map(owner => MillReport { owner, sawn: drive.ledger.sawn_at(owner) }),
    preview: visit.preview.map(shown => PreviewReport {
      place: rocks[shown.target.rock].narrows,
      at: shown.at,
      count: shown.count(),
      is_key: shown.is_key(),
    }),
    release: visit.release,
    accounts: drive.ledger.all_accounts(),
    shift: ShiftReport.of(visit),
    has_dynamite: visit.has_dynamite(),
    is_fuse_lit: visit.fuse is not none,
    is_bursting: visit.bursting() is not none,
    is_paused: visit.is_paused,
    is_crew_driving: visit.is_crew_driving(),
    is_done: visit.valley.is_done(),
  }
}

// A shift that has finished stays at 0:00 for as long as its notice is up.
fn ShiftReport.of(visit: Visit) -> ShiftReport? {
  if visit.shift is some(running) {
    return ShiftReport { seconds_left: running.seconds_left(), score: running.score(visit.valley) }
  }

  if visit.notice is some(:shift_over(score)) {
    ShiftReport { seconds_left: 0, score }
  } else {
    none
  }
}
