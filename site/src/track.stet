// The shape that a loop is drawn on. It's a circle around (0, 0), which gains two straight sides
// when its stops no longer fit. So a long loop grows taller, and its labels keep their size.
pub const radius = 84.0
const least_spacing = 65.0
const half_turn = 3.141592653589793
const curve = half_turn * radius

pub type Track { stop_count: Int, pub readonly straight: F64 }

// `heading` is the direction of travel, in degrees clockwise from the right.
pub data Spot { x: F64, y: F64, heading: F64 }

pub fn Track.new(stop_count: Int) -> Track {
  Track { stop_count, straight: max(0.0, F64(stop_count) * least_spacing / 2.0 - curve) }
}

// Stops go clockwise, and the first and the last are on either side of the top.
pub fn Track.stop(self, index: Int, outward: F64 = 0.0) -> Spot { @spot(F64(index) + 0.5, outward) }

// This is halfway from a stop to the next.
pub fn Track.arrow(self, index: Int) -> Spot { @spot(F64(index) + 1.0, 0.0) }

// The left half of the track is the right half, turned upside down.
fn Track.spot(self, steps_from_top: F64, outward: F64) -> Spot {
  half = curve + @straight
  distance = steps_from_top * 2.0 * half / F64(@stop_count)
  if distance <= half { return @right_spot(distance, outward) }
  opposite = @right_spot(distance - half, outward)
  Spot { x: -opposite.x, y: -opposite.y, heading: opposite.heading + 180.0 }
}

fn Track.right_spot(self, distance: F64, outward: F64) -> Spot {
  along_side = min(max(distance - curve / 2.0, 0.0), @straight)
  angle = (distance - along_side) / radius
  Spot {
    x: (radius + outward) * angle.sin(),
    y: along_side - @straight / 2.0 - (radius + outward) * angle.cos(),
    heading: angle * 180.0 / half_turn,
  }
}
