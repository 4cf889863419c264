// The aircraft types that the request form lists, with their sizes. Any other can be typed too.
import text_search
import ../../share/sizes { Dimensions }

pub data AircraftType { name: Text, size: Dimensions }

fn aircraft(name: Str, wingspan: sizes.Meters, length: sizes.Meters) -> AircraftType {
  AircraftType { name, size: Dimensions { wingspan, length } }
}

// Sizes are rounded up. Variants differ, so the form lets the agent correct them.
const listed: List<AircraftType> = [
  aircraft("Airbus ACJ319neo", 35.8, 33.9),
  aircraft("Beechcraft King Air 350", 17.7, 14.3),
  aircraft("Boeing BBJ", 35.8, 33.7),
  aircraft("Bombardier Challenger 350", 21.1, 21.0),
  aircraft("Bombardier Challenger 650", 19.7, 20.9),
  aircraft("Bombardier Global 6000", 28.7, 30.3),
  aircraft("Bombardier Global 7500", 31.7, 33.9),
  aircraft("Cessna Citation CJ3", 16.3, 15.6),
  aircraft("Cessna Citation Latitude", 22.1, 19.0),
  aircraft("Cessna Citation XLS", 17.2, 16.0),
  aircraft("Dassault Falcon 2000LXS", 21.4, 20.3),
  aircraft("Dassault Falcon 7X", 26.3, 23.4),
  aircraft("Dassault Falcon 8X", 26.3, 24.5),
  aircraft("Embraer Legacy 650", 21.2, 26.4),
  aircraft("Embraer Phenom 300", 16.0, 15.7),
  aircraft("Embraer Praetor 600", 21.5, 20.8),
  aircraft("Gulfstream G280", 19.2, 20.4),
  aircraft("Gulfstream G550", 28.5, 29.4),
  aircraft("Gulfstream G650", 30.4, 30.5),
  aircraft("Gulfstream G700", 31.4, 33.5),
  aircraft("Learjet 75", 15.6, 17.7),
  aircraft("Pilatus PC-12", 16.3, 14.4),
  aircraft("Pilatus PC-24", 17.0, 16.9),
]

pub fn like(typed: Str) -> List<AircraftType> {
  listed.filter(it => text_search.contains(it.name, typed))
}

// Returns none unless this is the whole name of a listed type.
pub fn size_of(typed: Str) -> Dimensions? {
  name = typed.trim()
  listed.first_where(it => it.name.equals_no_case_ascii(name))?.size
}
