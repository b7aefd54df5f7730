// Combines bearings on a radio collar, taken from several stations, into a fix.

pub module

import ./src/compass
import ./src/plane

pub type CrossingAngle = compass.CrossingAngle

pub type Tenths = compass.Tenths

pub type Bearing = compass.Bearing
pub type EastNorth = plane.EastNorth
