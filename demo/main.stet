// Two mornings of tracking a collared fox. On the second, only two stations hear it.
import bearings { Bearing, EastNorth, Fix, Settings, Sighting }

const settings = Settings { window: 10m, bearing_error: 25 }

// Magnetic north is 3.2 degrees east of the map's north here.
const declination = 32

data Station { name: Text, position: EastNorth }

const ridge = Station { name: "Ridge", position: EastNorth { east: 511_400.0, north: 5_203_500.0 } }
const ford = Station { name: "Ford", position: EastNorth { east: 513_100.0, north: 5_203_300.0 } }
const tower = Station { name: "Tower", position: EastNorth { east: 512_400.0, north: 5_205_300.0 } }
const barn = Station { name: "Barn", position: EastNorth { east: 511_200.0, north: 5_203_550.0 } }

// A line of the field log.
data Reading { station: Station, magnetic_tenths: Int, age: Duration }

data BadReading { tenths: Int }

fn Reading.sighting(self, now: Moment) -> Sighting {
  magnetic = Bearing.of(@magnetic_tenths) else fail BadReading { tenths: @magnetic_tenths }
  Sighting {
    station: @station.position,
    bearing: magnetic.adjusted(declination),
    taken: now - @age,
  }
}

fn place(point: EastNorth) -> Text { "{point.east.to_fixed(0)} E, {point.north.to_fixed(0)} N" }

fn print_fix(fix: Fix, log: [Reading]) {
  ellipse = fix.ellipse
  size = "{(2.0 * ellipse.semi_major).to_fixed(0)} m by {(2.0 * ellipse.semi_minor).to_fixed(0)} m"
  Console.print("  fix: {place(fix.position)}")
  Console.print("  95% ellipse: {size}, along {ellipse.orientation}")
  for crossing in fix.crossings {
    pair = "{log[crossing.first.index].station.name} and {log[crossing.second.index].station.name}"
    degrees = (F64(crossing.angle) / 10.0).to_fixed(1)
    Console.print("  {pair} cross by {degrees}° at {place(crossing.point)}")
  }

  for refusal in fix.refusals { Console.print("  refused: {refusal}") }
}

fn track(title: Str, log: [Reading]) {
  Console.print(title)
  now = Clock.now()
  sightings = log.map(reading => reading.sighting(now))
  fix = bearings.locate(sightings, now, settings) catch problem {
    // A rough position is still enough to tell the crew where to walk. It wouldn't do for a study.
    Console.print("  {problem}, so this is only a rough guide:")
    bearings.locate_unguarded(sightings, now, settings, :shallow)
  }

  print_fix(fix, log)
}

fn main() {
  track("Monday", [
    Reading { station: ridge, magnetic_tenths: 540, age: 4m },
    Reading { station: ford, magnetic_tenths: 3105, age: 2m },
    Reading { station: tower, magnetic_tenths: 1830, age: 1m },
    Reading { station: barn, magnetic_tenths: 410, age: 45m },
  ])

  track("Tuesday", [
    Reading { station: ridge, magnetic_tenths: 531, age: 3m },
    Reading { station: barn, magnetic_tenths: 602, age: 1m },
  ])
}
