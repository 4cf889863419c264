// What an agent asks for.
import zone { LocalTime }
import ./flight { Flight }
import ./sizes { Dimensions }

// All that decides which stands would do. The times are by the airport's clock.
pub data Visit { size: Dimensions, arrival: LocalTime, departure: LocalTime }

pub data Request { visit: Visit, flight: Flight }
