import ../valley/opening

test "pointing picks the oldest log in reach that's still jammed" {
  var valley = opening.under_way(1)
  rock = key_log(valley, :gorge)?.rock else panic("no jam")
  logs = copy valley.tangle.lodged[rock]
  expect pick(valley, logs[key_slot].struck.at, 12) == Target { rock, slot: key_slot }

  at = logs[500].struck.at
  picked = pick(valley, at, 2) else panic("nothing picked")
  expect picked.slot <= 500 and (logs[picked.slot].struck.at - at).length() <= half_length + 2

  _ = valley.pluck(rock, picked.slot)
  expect pick(valley, at, 2) != picked and Preview.of(valley, picked) is none
}

test "the thread runs from the log, through its supports, to the key log" {
  valley = opening.under_way(1)
  rock = key_log(valley, :gorge)?.rock else panic("no jam")
  places = valley.tangle.lodged[rock].map(log => log.struck.at)
  for slot in 0..places.size by 100 {
    shown = Preview.of(valley, Target { rock, slot }) else panic("no preview")
    thread = shown.chain.map(at => places.find(at) else panic("no log is there"))
    expect shown.at == places[slot] and thread[0] == slot and thread.last() == key_slot
    for k in 1..thread.size {
      expect valley.drive.jams[rock].slots[thread[k - 1]].support is :logs(a, b)
        and [a, b].has(thread[k])
    }
  }
}
