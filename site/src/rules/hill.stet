// The volcanoes: their shape, and what lies on their slopes.
import ./point { Point, ease, point }

pub const crater_radius = 13.0

// The cone is a little wider than it's deep.
pub const cone_stretch = 1.2

pub type Feature = boulder | lava | steam

pub data Patch { feature: Feature, center: Point, radius: F64 }

pub data Hill {
  // The gradient eases from `top_slope` at the rim toward `foot_slope`.
  top_slope: F64,
  foot_slope: F64,
  // How many meters of height are held back by a terrace halfway down.
  terrace: F64 = 0.0,
  patches: List<Patch> = [],
}

// How far a place is below the rim, in meters.
pub fn Hill.drop(self, place: Point) -> F64 {
  out = max((place.x / cone_stretch).hypot(place.y) - crater_radius, 0.0)
  steepness = (@top_slope - @foot_slope) * 70.0 * (1.0 - (-out / 70.0).exp())
  @foot_slope * out + steepness - @terrace * ease((out - 48.0) / 44.0)
}

pub spec fn Hill.has(self, feature: Feature, place: Point) -> Bool {
  any patch in @patches {
    patch.feature == feature and patch.center.distance_to(place) < patch.radius
  }
}

// The boulder or the lava that's at a place.
pub fn Hill.obstacle_at(self, place: Point) -> Feature? {
  @patches.first_where(patch => patch.feature != :steam and patch.covers(place))?.feature
}

pub fn Hill.is_steamy(self, place: Point) -> Bool {
  claim result == @has(:steam, place)

  @patches.any(patch => patch.feature == :steam and patch.covers(place))
}

pub fn Hill.without_steam(self) -> Hill {
  claim identical(result, Hill { ..self, patches: result.patches })
  claim every place: Point {
    every feature: Feature {
      result.has(feature, place) == (feature != :steam and @has(feature, place))
    }
  }

  Hill { ..self, patches: @patches.filter(patch => patch.feature != :steam) }
}

fn Patch.covers(self, place: Point) -> Bool { @center.distance_to(place) < @radius }

fn patch(feature: Feature, x: Int, y: Int, radius: Int) -> Patch {
  Patch { feature, center: point(x, y), radius: F64(radius) }
}

pub const little_ember = Hill {
  top_slope: 0.72,
  foot_slope: 0.36,
  patches: [patch(:boulder, 44, 84, 4), patch(:boulder, -46, 118, 5)],
}

pub const giants_step = Hill {
  top_slope: 0.9,
  foot_slope: 0.5,
  terrace: 11.5,
  patches: [
    patch(:boulder, 0, 58, 5),
    patch(:boulder, -30, 88, 6),
    patch(:boulder, 33, 96, 5),
    patch(:boulder, 3, 124, 6),
    patch(:boulder, -52, 130, 4),
  ],
}

pub const old_smoky = Hill {
  top_slope: 0.8,
  foot_slope: 0.45,
  patches: [
    patch(:lava, -3, 62, 8),
    patch(:lava, 38, 100, 10),
    patch(:lava, -4, 124, 9),
    patch(:lava, -50, 84, 7),
    patch(:steam, 24, 60, 14),
    patch(:steam, -28, 120, 16),
    patch(:steam, -24, 58, 11),
  ],
}
