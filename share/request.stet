// What an agent asks for.
import zone { LocalTime }
import ./flight { Airport, Flight, Model, Note, Registration }
import ./sizes { Dimensions }

// All that decides which stands would do. The times are by the airport's clock.
pub data Visit { size: Dimensions, arrival: LocalTime, departure: LocalTime }

pub data Request { visit: Visit, flight: Flight }

pub data Aircraft { model: Model, size: Dimensions }

pub fn Request.aircraft(self) -> Aircraft { Aircraft { model: @flight.model, size: @visit.size } }

// A form merges two people's changes field by field, but takes a list as one part. So with the
// aircraft in a list of its own, one person's type is never put together with another's size.
pub type OneAircraft = List<Aircraft> where it.size == 1

pub data FlightDetails { registration: Registration, waits_at: Airport = "", note: Note = "" }

// A request as the forms edit it. It's sent as a Request.
pub data RequestForm {
  aircraft: OneAircraft,
  arrival: LocalTime,
  departure: LocalTime,
  flight: FlightDetails,
}

pub fn RequestForm.new(request: Request) -> RequestForm {
  claim result.request() == request

  Flight { registration, waits_at, note, .. } = request.flight
  RequestForm {
    aircraft: [request.aircraft()],
    arrival: request.visit.arrival,
    departure: request.visit.departure,
    flight: FlightDetails { registration, waits_at, note },
  }
}

pub fn RequestForm.request(self) -> Request {
  Aircraft { model, size } = @aircraft[0]
  FlightDetails { registration, waits_at, note } = @flight
  Request {
    visit: Visit { size, arrival: @arrival, departure: @departure },
    flight: Flight { registration, model, waits_at, note },
  }
}

pub RequestForm is StandIn {
  fn stand_in(self) -> Request { @request() }
  fn from_stand_in(take request: Request) -> RequestForm? { RequestForm(request) }
}
