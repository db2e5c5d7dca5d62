// Connected regions of one player's points.
import ./gaussian { Gaussian }
import ./ownership { Seat }

// Has only the points that someone owns.
pub type Owners = Map<Gaussian, Seat>

// The four points that are one step away. Points that only touch at a corner don't connect.
pub fn neighbors(point: Gaussian) -> [Gaussian; 4] {
  claim every other: Gaussian { result.has(other) == are_adjacent(point, other) }

  Gaussian { re, im } = point
  [Gaussian(re + 1, im), Gaussian(re, im + 1), Gaussian(re - 1, im), Gaussian(re, im - 1)]
}

spec fn are_adjacent(a: Gaussian, b: Gaussian) -> Bool {
  (a.re - b.re).abs() + (a.im - b.im).abs() == 1
}

// Each point is the player's, comes once, and is next to an earlier one. So no region crosses a
// point that's tied, or anyone else's.
pub spec fn is_connected(region: [Gaussian], owners: Owners, seat: Seat) -> Bool {
  (every point in region { owners.get(point) == seat })
    and (every i in 0..region.size {
      every j in 0..i { region[i] != region[j] }
    })
    and (every i in 1..region.size {
      any j in 0..i { are_adjacent(region[j], region[i]) }
    })
}

// All that can be reached from `start` by the player's own points.
pub fn region_around(start: Gaussian, owners: Owners, seat: Seat) -> List<Gaussian> {
  claim is_connected(result, owners, seat)
  claim result.has(start) == (owners.get(start) == seat)
  claim every point in result {
    every next in neighbors(point) {
      if owners.get(next) == seat { result.has(next) }
    }
  }

  if owners.get(start) != seat { return [] }
  var region: List<Gaussian> = [start], done = 0
  while done < region.size {
    for next in neighbors(region[done]) {
      if owners.get(next) == seat and not region.has(next) { region.push(next) }
    }

    done += 1
  }

  region
}

// If several are as large, this is the first in the order of `owners`.
pub fn largest_region(owners: Owners, seat: Seat) -> List<Gaussian> {
  claim is_connected(result, owners, seat)

  var largest = List<Gaussian>(), counted = Set<Gaussian>()
  for point, owner in owners {
    if owner != seat or counted.has(point) { continue }
    region = region_around(point, owners, seat)
    for member in region { _ = counted.add(member) }
    if region.size > largest.size { largest = region }
  }

  largest
}
