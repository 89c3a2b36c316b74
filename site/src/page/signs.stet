// The signs of the dams, booms, jams and mills, which stand on the map.
import shading { Vec2, vec2 }
import ../river/course { stations }
import ../river/narrows { Narrows }
import ../rules/owners { Owner }
import ../rules/score { hint_price }
import ../rules/waters { Dam }
import ../valley/booms { Boom, BoomId }
import ../visit/report { PreviewReport, JamReport, MillReport, Report }
import ./exhibit
import ./pin { Pin }
import ./wording { count_of_logs }

table sign_of(place: Narrows) -> Vec2 {
  :needle  => vec2(775, 215)
  :hogback => vec2(960, 565)
  :gorge   => vec2(1040, 135)
}

table sign_of_mill(owner: Owner) -> Vec2 {
  :garnet  => vec2(1830, 710)
  :amber   => vec2(1205, 465)
  :jade    => vec2(1615, 1020)
  :heather => vec2(895, 745)
}

// A dam's sign stands over its pond, where it hides neither the gate nor the piles. The pond's
// middle is this many stations upstream of the gate, and the sign clears its bank.
const stations_to_pond = 7
const above_pond = vec2(0, -72)

const boom_signs = [vec2(1800, 365), vec2(1660, 720), vec2(1520, 835)]

pub view Signs(report: Report) {
  for each in report.dams { <DamSign owner={each.owner} dam={each.dam}/> }
  for k, boom in report.booms key k { <BoomSign id={k} boom={boom}/> }
  for jam in report.jams {
    <JamSign jam={jam} preview={report.preview} is_in_shift={report.shift is not none}/>
  }
  for mill in report.mills { <MillSign mill={mill}/> }
}

view DamSign(owner: Owner, dam: Dam) {
  live verb = if dam.is_open { "Shut" } else { "Open" }

  <Pin at={stations[dam.station - stations_to_pond].at + above_pond}>
    <button
      class="sign dam {owner.name}"
      aria-label="{@verb} {owner.title}'s dam"
      on.click={exhibit.send(:toggle_dam(owner))}
    >
      <b>{owner.creek}</b>
      <small>"{@verb} the dam"</small>
      <span class="gauge">
        <span style.width="{dam.stored * 100 / waters.pond_capacity}%"></span>
      </span>
    </button>
  </Pin>
}

view BoomSign(id: BoomId, boom: Boom) {
  live owner = boom.mooring.owner
  live way = if boom.is_out() { "in" } else { "out" }

  <Pin at={boom_signs[id]}>
    <button
      class="sign boom {@owner.name}"
      class.swamped={boom.is_swamped()}
      aria-label="Swing {@owner.title}'s boom {@way}"
      on.click={exhibit.send(:toggle_boom(id))}
    >
      <b>
        if boom.is_swamped() { "Swamped!" } else { "{@owner.title}'s boom" }
      </b>
      <small>"Swing it {@way}"</small>
    </button>
  </Pin>
}

view JamSign(jam: JamReport, preview: PreviewReport?, is_in_shift: Bool) {
  live is_found = preview is some(shown) and shown.is_key and shown.place == jam.place

  <Pin at={sign_of(jam.place)}>
    <button class="sign jam {jam.place.name}" on.click={exhibit.send(:tap_key_log(jam.place))}>
      <b>{jam.place.title}</b>
      <span class="count">"{count_of_logs(jam.count)} jammed"</span>
      <small>
        if @is_found { "Pluck it" } else { "Show the key log" }
      </small>
      // This line stays, so that the sign doesn't shrink from under a finger's second tap.
      if is_in_shift {
        <span class="price">
          if jam.charges_for_hint and not @is_found { "Costs {hint_price} points" } else { "Free" }
        </span>
      }
    </button>
  </Pin>
}

view MillSign(mill: MillReport) {
  <Pin at={sign_of_mill(mill.owner)}>
    <div class="sign mill {mill.owner.name}">
      <b>"{mill.owner.title}'s mill"</b>
      <span>"{mill.sawn.own.with_commas()} own"</span>
      <span>
        if mill.sawn.strays == 1 { "1 stray" } else { "{mill.sawn.strays.with_commas()} strays" }
      </span>
    </div>
  </Pin>
}
