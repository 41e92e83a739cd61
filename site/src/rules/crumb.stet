// Bakes a dough and cuts it across the middle. Lengths are in millimeters, with x measured from the
// middle of the loaf and y up from the board.
import math { pi, tau }
import random { Rng }
import ./bubbles { Pocket, crust_thickness }
import ./dough { Dough }
import ./recipe { usual_water }
import ./shape { Point }

// The area of a slice that has no air in it.
const solid_area = 5000.0
const pocket_count = 1300

pub data Crumb { outline: List<Point>, bubbles: List<List<Point>> }

pub fn Crumb.new(dough: Dough) -> Crumb {
  var rng = random.new(dough.luck)
  outline = outline_of(dough)
  pockets = pockets_of(dough, edit rng)
  Crumb { bubbles: bubbles.blow(outline, pockets, edit rng), outline }
}

fn rise(dough: Dough) -> F64 { F64(dough.rise) / 100.0 }

// How well its gluten stands up to the oven, from 0 to 1.
fn firmness(dough: Dough) -> F64 { ((F64(dough.strength) - 35.0) / 50.0).clamp(0.0, 1.0) }

// From -0.5 for the stiffest dough to 1 for the wettest. It's 0 for the usual one.
fn wetness(dough: Dough) -> F64 { F64(dough.water - usual_water) / 100.0 }

// How well it keeps from spreading, where the usual dough is 1.
fn stiffness(dough: Dough) -> F64 { 1.0 - 0.17 * wetness(dough) }

// Heat swells the gas, but a slack dough lets it go.
fn gas_area(dough: Dough) -> F64 {
  solid_area * (0.05 + rise(dough) * (0.45 + 0.95 * firmness(dough)))
}

// How hard it leaps up in the oven, from 0 to 1.
fn spring(dough: Dough) -> F64 { firmness(dough) * min(rise(dough), 1.0) }

// Its height as a share of its width.
fn tallness(dough: Dough) -> F64 {
  (0.27 + 0.1 * firmness(dough) + 0.24 * spring(dough)) * stiffness(dough)
}

// The height of its dome, which fills about four fifths of the box round it.
fn stature(dough: Dough) -> F64 {
  ((solid_area + gas_area(dough)) / 0.82 * tallness(dough)).sqrt()
}

pub fn outline_of(dough: Dough) -> List<Point> {
  height = stature(dough)
  width = height / tallness(dough)

  List.filled_by(120, index => {
    angle = tau * F64(index) / 120.0
    (across, up) = (angle.cos(), angle.sin())
    if up >= 0.0 {
      lift = 1.0 + spring(dough) * ear(angle) + 0.006 * (7.0 * angle).sin()
      Point { x: across * width / 2.0 * lift, y: height * (0.24 + 0.76 * up * lift) }
    } else {
      Point {
        x: across.abs().pow(0.45).copysign(across) * width / 2.0,
        y: height * 0.24 * (1.0 - (-up).pow(0.55)),
      }
    }
  })
}

// A lively dough bursts along the baker's cut, and lifts a lip of crust on one side of it.
fn ear(angle: F64) -> F64 {
  past_cut = angle - 0.4 * pi
  if past_cut >= 0.0 { 0.11 * (-past_cut * 4.0).exp() } else { -0.05 * (past_cut * 4.0).exp() }
}

// Shares out the gas. The slacker or wetter the dough, the more of it has run together into a few
// bubbles.
fn pockets_of(dough: Dough, edit rng: Rng) -> List<Pocket> {
  // A dough that's only half proofed tears into a few tunnels, with tight crumb between them.
  tearing = (-((rise(dough) - 0.42) / 0.2).powi(2)).exp()
  unevenness = 1.0 + 0.3 * (1.0 - firmness(dough)) + 0.3 * wetness(dough)
  shares = List.filled_by(pocket_count, rank => {
    F64(rank + 6).pow(-unevenness) * (if rank < 3 { 1.0 + 9.0 * tearing } else { 1.0 })
  })

  // The rest of the gas is in pores too small to see.
  area_a_share = 0.72 * gas_area(dough) / shares.sum()
  shares.map(share => {
    radius = (share * area_a_share / pi).sqrt()
    Pocket {
      radius,
      stretch: 1.2 + 0.9 * rng.float(),
      lowest: crust_thickness + sunken_depth(dough) * (0.7 + 0.6 * rng.float()),
    }
  })
}

// A dough that has too little gas or too little gluten squashes its own bottom layer flat. That
// layer thins as the loaf spreads, which leaves room above it for a wet dough's holes.
fn sunken_depth(dough: Dough) -> F64 {
  (max(0.7 - rise(dough), 0.0) * 16.0 + max(0.55 - firmness(dough), 0.0) * 20.0) * stiffness(dough)
}
