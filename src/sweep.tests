import ./fraction { Fraction }
import ./look { Look, Spokes }

// The advance and the smear are in thousandths of a spoke.
fn swept(advance: Int, smear: Int, percent: Fraction) -> Sweep {
  Sweep(Wide(advance), Wide(smear), Wide(1000), factors_within(percent))
}

fn looks_of(sweep: Sweep) -> List<Look> {
  found = Zone.all.filter(zone => sweep.could_look(zone)).map(zone => zone.look)
  expect if sweep.hazard(Zone.all) is some(hazard) {
    found.has(hazard.zone.look)
  } else {
    found.is_empty()
  }

  found
}

fn could(advance: Int, smear: Int, percent: Int) -> List<Look> {
  looks_of(swept(advance, smear, Fraction(percent)))
}

test could {
  0, 0, 99      => []
  200, 100, 99  => []
  375, 100, 19  => []
  375, 100, 20  => [:flickering]
  400, 100, 25  => [:flickering]
  400, 100, 26  => [:backward, :flickering]
  1200, 100, 12 => []
  1200, 100, 13 => [:crawling]
  1250, 100, 16 => [:flickering]  // from just 1.05 to just 1.45
  1250, 100, 20 => [:frozen, :flickering, :crawling]
  1250, 100, 21 => [:frozen, :backward, :flickering, :crawling]
}

test "a blurred wheel could freeze, at either end of the drift" {
  expect could(3125, 3100, 4) == [:frozen]
  expect could(3126, 3100, 4) == []
  expect could(3200, 3100, 25) == [:frozen, :backward, :flickering]
}

test "a wheel that blurs just as it would begin to flicker is safe" {
  expect could(1305, 810, 15) == []
  expect could(1305, 809, 15) == [:flickering]
}

test "a drift too small for a float still counts" {
  per_spoke = Wide(1 << 100).times(Wide(1 << 100))
  drift = factors_within(Fraction(1, Int.max_value()))
  blurred = per_spoke.times(Wide(4))
  expect looks_of(Sweep(blurred.plus(Wide(1)), blurred, per_spoke, drift)) == [:frozen]
  expect looks_of(
    Sweep(blurred.plus(Wide(1 << 100).times(Wide(1 << 40))), blurred, per_spoke, drift)
  ) == []
}

// Judges the frame at the ends of the drift, at each factor that puts its advance or its smear on a
// twentieth of a spoke, and between each two of those. A look can't change anywhere else.
fn modeled(advance: Int, smear: Int, percent: Int) -> List<Look> {
  // The amounts are in fortieths of a spoke, and the factors in parts of `per`.
  per = 200 * advance * smear
  (least, most) = (per / 100 * (100 - percent), per / 100 * (100 + percent))
  var factors: List<Int> = [least, most]
  for amount in [advance, smear] {
    factors.append(List.filled_by(amount + 1, twentieths => 2 * twentieths * per / amount))
  }

  edges = factors.filter(factor => least <= factor <= most).sorted()
  between = List.filled_by(edges.size - 1, at => (edges[at] + edges[at + 1]) / 2)
  seen = (edges + between).map(
    factor => look.judge(
      Spokes { parts: Wide(advance * factor), per_spoke: Wide(40 * per) },
      Spokes { parts: Wide(smear * factor), per_spoke: Wide(40 * per) },
    )
  )

  [Look.frozen, Look.backward, Look.flickering, Look.crawling].filter(each => seen.has(each))
}

type Advance = Int where 1 <= it <= 400
type Smear = Int where 1 <= it <= 130
type Drift = Int where 0 <= it <= 99

test "a frame could take just the looks that trying every factor finds" (
  advance: Advance,
  smear: Smear,
  drift: Drift,
) {
  for percent in [drift, drift / 5, 0] {
    expect could(25 * advance, 25 * smear, percent) == modeled(advance, smear, percent)
  }
}
