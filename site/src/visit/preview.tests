import ../valley/opening
import ../valley/places { logs_of_jam, rock_of_jam }

test "pointing picks the oldest log in reach that's still jammed" {
  var valley = opening.under_way(1)
  (rock, logs) = (rock_of_jam(valley, :gorge), logs_of_jam(valley, :gorge))
  expect pick(valley, logs[key_slot], 12) == Target { rock, slot: key_slot }

  at = logs[500]
  picked = pick(valley, at, 2) else panic("nothing picked")
  expect picked.slot <= 500 and (logs[picked.slot] - at).length() <= half_length + 2

  _ = valley.pluck(rock, picked.slot)
  expect pick(valley, at, 2) != picked and Preview.of(valley, picked) is none
}

test "the thread runs from the log, through its supports, to the key log" {
  valley = opening.under_way(1)
  (rock, logs) = (rock_of_jam(valley, :gorge), logs_of_jam(valley, :gorge))
  for slot in 0..logs.size by 100 {
    shown = Preview.of(valley, Target { rock, slot }) else panic("no preview")
    thread = shown.chain.map(at => logs.find(at) else panic("no log is there"))
    expect shown.at == logs[slot] and thread[0] == slot and thread.last() == key_slot
    for k in 1..thread.size {
      expect valley.drive.jams[rock].slots[thread[k - 1]].support is :logs(a, b)
        and [a, b].has(thread[k])
    }
  }
}
