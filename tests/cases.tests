// The settings and sightings that the worked cases share.
import bearings { Fix, Settings }
import /src/samples { logged }

pub const unchecked = Settings { window: 10m, bearing_error: 20 }
pub const checked = Settings { ..unchecked, tolerance: 60 }

// The animal is at the origin. E and X bounced, and should have been 900 and 450.
pub const a = logged(0.0, -1000.0, 0)
pub const b = logged(1000.0, 0.0, 2700)
pub const c = logged(-1000.0, 1000.0, 1350)
pub const d = logged(0.0, 1000.0, 1800)
pub const e = logged(-1000.0, 0.0, 600)
pub const x = logged(-1000.0, -1000.0, 850)
pub const beside_a = logged(5.0, -1000.0, 0)

pub fn is_at(fix: Fix, east: F64, north: F64) -> Bool {
  fix.position.east.is_near(east, 0.05) and fix.position.north.is_near(north, 0.05)
}

pub fn has_axes(fix: Fix, semi_major: F64, semi_minor: F64) -> Bool {
  fix.ellipse.semi_major.is_near(semi_major, 0.05)
    and fix.ellipse.semi_minor.is_near(semi_minor, 0.05)
}
