// Connected regions of one player's points.
import ./gaussian { Gaussian }
import ./ownership { Seat }

// Has only the points that someone owns.
pub type Owners = Map<Gaussian, Seat>

// The four points that are one step away. Points that only touch at a corner don't connect.
pub fn neighbors(point: Gaussian) -> [Gaussian; 4] {
  claim every other: Gaussian { result.has(other) == are_adjacent(point, other) }

  Gaussian { re, im } = point
  [Gaussian(re + 1, im), Gaussian(re, im + 1), Gaussian(re - 1, im), Gaussian(re, im - 1)]
}

spec fn are_adjacent(a: Gaussian, b: Gaussian) -> Bool {
  (a.re - b.re).abs() + (a.im - b.im).abs() == 1
}

// Each point is the player's, comes once, and is next to an earlier one. So no region crosses a
// point that's tied, or anyone else's.
pub spec fn is_connected(region: [Gaussian], owners: Owners, seat: Seat) -> Bool {
  (every point in region { owners.get(point) == seat })
    and (every i in 0..region.size {
      every j in 0..i { region[i] != region[j] }
    })
    and (every i in 1..region.size {
      any j in 0..i { are_adjacent(region[j], region[i]) }
    })
}

// No connected region of the player's has more points, wherever it is and whatever its shape.
pub spec fn is_largest(region: [Gaussian], owners: Owners, seat: Seat) -> Bool {
  is_connected(region, owners, seat) and every other: List<Gaussian> {
    if is_connected(other, owners, seat) { other.size <= region.size }
  }
}

// Every neighbor that's the player's is in it too.
spec fn is_whole(region: [Gaussian], owners: Owners, seat: Seat) -> Bool {
  every point in region {
    every next: Gaussian {
      if are_adjacent(point, next) and owners.get(next) == seat { region.has(next) }
    }
  }
}

// All that can be reached from `start` by the player's own points.
pub fn region_around(start: Gaussian, owners: Owners, seat: Seat) -> List<Gaussian> {
  claim is_connected(result, owners, seat)
  claim result.has(start) == (owners.get(start) == seat)
  claim is_whole(result, owners, seat)

  if owners.get(start) != seat { return [] }
  var region: List<Gaussian> = [start], done = 0
  while done < region.size {
    invariant every i in 0..done {
      every next: Gaussian {
        if are_adjacent(region[i], next) and owners.get(next) == seat { region.has(next) }
      }
    }

    for next in neighbors(region[done]) {
      if owners.get(next) == seat and not region.has(next) { region.push(next) }
    }

    done += 1
  }

  region
}

// If several are as large, this is the first in the order of `owners`.
pub fn largest_region(owners: Owners, seat: Seat) -> List<Gaussian> {
  claim is_largest(result, owners, seat)

  var largest = List<Gaussian>(), counted = Set<Gaussian>()
  for point, owner in owners {
    invariant is_connected(largest, owners, seat)
    invariant every done: Gaussian {
      if owners.get(done) == seat and not _rest.has(done) { counted.has(done) }
    }

    invariant every other: List<Gaussian> {
      if is_connected(other, owners, seat) and other.size > 0 and counted.has(other[0]) {
        other.size <= largest.size
      }
    }

    if owner != seat or counted.has(point) { continue }
    region = region_around(point, owners, seat)
    prove every other: List<Gaussian> {
      if is_connected(other, owners, seat) and other.size > 0 and region.has(other[0]) {
        other.size <= region.size
      }
    } by {
      stays_inside(other, region, owners, seat)
    }

    spec earlier = counted
    for at, member in region {
      invariant every other: Gaussian {
        counted.has(other) == (earlier.has(other) or region[..at].has(other))
      }

      _ = counted.add(member)
    }

    if region.size > largest.size { largest = region }
  }

  largest
}

// A connected region that begins in a whole one can't get out of it.
proof fn stays_inside(other: [Gaussian], region: [Gaussian], owners: Owners, seat: Seat) {
  require is_connected(other, owners, seat), is_whole(region, owners, seat)
  require other.size > 0, region.has(other[0])
  claim other.size <= region.size

  // Each point is next to an earlier one, which is inside.
  prove every i in 0..other.size { region.has(other[i]) }

  pigeonhole(other, point => point, region)
}
