// The flows that page 4 adds up for a shift.
import ./yard { Belt, Kind, Yard }

// `ends` is what a feed gave, or what a pile got. `around` is what went back to a junction.
pub type Figure = saleable | ends(place: Size) | around(junction: Size)

// Saleable, then each product, waste and feed, and then each loop.
pub fn all(site: Yard) -> List<Figure> {
  var found: List<Figure> = [:saleable]
  for kind in [Kind.product, Kind.waste, Kind.feed] {
    for at, place in site.places {
      if place.kind == kind { found.push(:ends(at)) }
    }
  }

  for place in site.flow_order {
    if site.starts_loop(place) { found.push(:around(place)) }
  }

  found
}

fn Figure.counts(self, line: Yard, belt: Belt) -> Bool {
  match self {
    :saleable => line.is_saleable(belt)
    :ends(place) => belt.from == place or belt.to == place
    :around(junction) => belt.to == junction and line.is_return(belt)
  }
}

// One line's part of this figure in each second. `rows` has the rates at which each of the line's
// belts was loaded, and then those of all its product belts together.
pub fn Figure.rates(self, line: Yard, rows: [List<Int?>]) -> List<Int?> {
  // An unknown belt is never passed over. Only the products' total can stand in for one.
  claim every second, rate in result {
    rate is none or every at, belt in line.belts {
      not @counts(line, belt)
        or rows[at].get(second) is some(some(_))
        or (line.is_saleable(belt) and rows[line.belts.size][second] is not none)
    }
  }

  var own = List<Size>(), other_products = List<Size>()
  for at, belt in line.belts {
    invariant every done in 0..at { not @counts(line, line.belts[done]) or own.has(done) }

    if @counts(line, belt) {
      own.push(at)
    } else if line.is_saleable(belt) {
      other_products.push(at)
    }
  }

  // The products' total can be known when their split isn't.
  is_sold = own.all(at => line.is_saleable(line.belts[at]))
  products = rows[line.belts.size]
  List.filled_by(products.size, second => {
    if sum(rows, own, second) is some(rate) { return rate }
    if is_sold {
      (try products[second]) - (try sum(rows, other_products, second))
    } else {
      none
    }
  })
}

fn sum(rows: [List<Int?>], belts: [Size], second: Size) -> Int? {
  claim result is none or every belt in belts { rows[belt].get(second) is some(some(_)) }

  var rate = 0
  for belt in belts { rate += try rows[belt][second] }
  rate
}
