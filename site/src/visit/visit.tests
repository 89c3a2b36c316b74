import shading { vec2 }

const in_the_needle = vec2(795, 322)

// Logs are pouring into a jam in the Needle.
fn growing_jam() -> Visit {
  var valley = Valley(3, cut: 2000)
  valley.toggle_dam(:amber)
  var visit = Visit(valley)
  visit.run_frame([], 15)
  visit
}

test "the key log frees as many as were shown, though the jam grows at every step" {
  var visit = growing_jam()
  visit.run_frame([:tap_key_log(:needle)], 0.1)
  at_first = visit.preview?.count() else panic("no preview")
  visit.run_frame([], 0.2)
  shown = visit.preview?.count() else panic("no preview")
  expect shown > at_first and visit.release is none

  visit.run_frame([:tap_key_log(:needle)], 0.2)
  expect visit.release?.count == shown and visit.preview is none
}

test "a log isn't plucked until its preview has been shown" {
  var visit = growing_jam()
  visit.run_frame([:hover(in_the_needle, 5), :tap(in_the_needle, 5), :tap(in_the_needle, 5)], 0.1)
  expect visit.release is none
  shown = visit.preview else panic("no preview")
  expect not shown.is_key() and (shown.at - in_the_needle).length() < 9

  visit.run_frame([:tap(in_the_needle, 5)], 0.1)
  expect visit.release?.count == shown.count()
}

test "pointing at open water, or at a narrows that has no jam, previews nothing" {
  var visit = growing_jam()
  visit.run_frame([:tap_key_log(:needle)], 0.1)
  visit.run_frame([each(Command.hover(vec2(1350, 200), 5), Command.tap_key_log(:gorge))], 0.1)
  expect visit.preview is none and visit.release is none
}

test "a tap works the dam or the boom that it's on, and no other" {
  var visit = Visit(Valley(1, cut: 10))
  boom = booms.moorings[1]
  visit.run_frame(
    [:tap(vec2(200, 645), 5), :tap(boom.hinge + shading.direction(boom.out) * 90, 5)],
    2,
  )
  expect Owner.all.filter(owner => visit.valley.waters.dam(owner).is_open) == [Owner.jade]
  expect visit.valley.booms.map(each => each.swing) == [1, 0, 1]
}

test "a dragged boom comes to point at the pointer" {
  var visit = Visit(Valley(1, cut: 10))
  pointer = vec2(1645, 360)
  visit.run_frame([:drag_boom(0, pointer)], 2)
  boom = visit.valley.booms[0]
  expect boom.arm.dot((pointer - boom.mooring.hinge).normalize_or_zero()) > 0.9999
}
