// Combines bearings on a radio collar, taken from several stations, into a fix.

pub module

import ./src/compass

pub type CrossingAngle = compass.CrossingAngle

pub type Tenths = compass.Tenths

pub type Bearing = compass.Bearing
