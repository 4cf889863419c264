import ../share/plan { pair, period, stop }

pub const light_jet = Dimensions { wingspan: 16.0, length: 16.0 }
pub const heavy_jet = Dimensions { wingspan: 30.0, length: 30.0 }

pub fn stand_for(largest: Dimensions, name: Str, shortest_stop: Int = 40) -> Stand {
  Stand { details: StandDetails { name, largest, shortest_stop } }
}

// The large stand is listed first, and its stops are an hour. The small one's are 40 minutes.
pub fn two_stands(taken: List<Stop>) -> Apron {
  var stands = Map<Text, Stand>()
  stands["large"] = stand_for(heavy_jet, "large", 60)
  stands["small"] = stand_for(light_jet, "small")
  Apron { stands, taken }
}

test "an aircraft gets the smallest free stand that it fits" {
  stay = period(0, 600)
  expect two_stands([]).offer(light_jet, stay) == some(:full_stay(stop("small", 0, 600)))
  expect two_stands([]).offer(heavy_jet, stay) == some(:full_stay(stop("large", 0, 600)))
  expect two_stands([stop("small", 599, 700)]).offer(light_jet, stay)
    == some(:full_stay(stop("large", 0, 600)))
  expect two_stands([]).offer(Dimensions { wingspan: 10.0, length: 30.1 }, stay) is none
}

test "with no stand free throughout, each short stop lasts its own stand's shortest stop" {
  apron = two_stands([stop("small", 40, 900), stop("large", -100, 540)])
  expect apron.offer(light_jet, period(0, 600))
    == pair(stop("small", 0, 40), stop("large", 540, 600))
}

test "one short stop is never offered without the other" {
  expect two_stands([each(stop("large", 60, 541), stop("large", 59, 540))])
      .offer(heavy_jet, period(0, 600))
    is none
}

test "a closed stand, or one that's out of use, isn't offered" {
  var apron = two_stands([])
  edit large = apron.stands.get("large") else never
  large.closures.push(Closure { id: "1", period: period(100, 200), reason: "Painting" })
  expect apron.offer(heavy_jet, period(0, 600))
    == pair(stop("large", 0, 60), stop("large", 540, 600))
  apron.stands["large"] = Stand { ..stand_for(heavy_jet, "large"), is_in_use: false }
  expect apron.offer(heavy_jet, period(0, 600)) is none
}

test "a stay that's too short for one stand can go on another" {
  expect two_stands([]).offer(heavy_jet, period(0, 59)) is none
  expect two_stands([]).offer(light_jet, period(0, 40)) == some(:full_stay(stop("small", 0, 40)))
}

// ## Against a slow model, which tries the stands minute by minute

type Tens = Int where 0 <= it <= 40
type Length = Int where 1 <= it <= 30
data Visit { is_on_large: Bool, start: Tens, length: Length }

fn is_empty(visits: [Visit], is_large: Bool, start: Int, end: Int) -> Bool {
  for now in start..end {
    for visit in visits {
      is_there = visit.start * 10 <= now < (visit.start + visit.length) * 10
      if is_there and visit.is_on_large == is_large { return false }
    }
  }

  true
}

fn model_offer(visits: [Visit], is_heavy: Bool, start: Int, end: Int) -> Plan? {
  usable: List<(Text, Int)> = if is_heavy {
    [("large", 60)]
  } else {
    [("small", 40), ("large", 60)]
  }

  for (id, least) in usable {
    if end - start >= least and is_empty(visits, id == "large", start, end) {
      return :full_stay(stop(id, start, end))
    }
  }

  for (first, early) in usable {
    for (last, late) in usable {
      if early + 90 + late <= end - start
          and is_empty(visits, first == "large", start, start + early)
          and is_empty(visits, last == "large", end - late, end) {
        return pair(stop(first, start, start + early), stop(last, end - late, end))
      }
    }
  }

  none
}

test "the offer is the one that a slow model finds" (
  first: Visit,
  second: Visit,
  third: Visit?,
  wanted: Visit,
) {
  var visits: List<Visit> = [first, second]
  if third is some(visit) { visits.push(visit) }
  apron = two_stands(visits.map(it => {
    stop(if it.is_on_large { "large" } else { "small" }, it.start * 10, (it.start + it.length) * 10)
  }))

  size = if wanted.is_on_large { heavy_jet } else { light_jet }
  for start in 0..400 by 50 {
    end = start + wanted.length * 20
    expect apron.offer(size, period(start, end))
      == model_offer(visits, wanted.is_on_large, start, end)
  }
}
