// The distances on one tour, and how far the helicopter flies for any group of its ranches.
import ../share/units { Km, max_stops }

// A ranch's position on the route, counting from 0.
pub type Stop = Int where 0 <= it < max_stops

// A stop, or the base.
pub type Place = Int where 0 <= it <= max_stops

pub const base = max_stops

// Says of each stop whether its ranch is in the group.
pub type Group = [Bool; max_stops]

pub fn group_of(stops: [Stop]) -> Group {
  claim every stop: Stop { result[stop] == stops.has(stop) }

  [stops.has(0), stops.has(1), stops.has(2), stops.has(3), stops.has(4)]
}

// The 32 groups. Each of a number's five bits is a stop, and the highest is the first.
pub fn numbered(number: Int) -> Group {
  proved require 0 <= number < 32
  claim every group: Group { (number_of(group) == number) == (group == result) }

  [number >= 16, number % 16 >= 8, number % 8 >= 4, number % 4 >= 2, number % 2 >= 1]
}

pub spec fn number_of(group: Group) -> Int {
  16 * bit(group[0]) + 8 * bit(group[1]) + 4 * bit(group[2]) + 2 * bit(group[3]) + bit(group[4])
}

pub fn size(group: Group) -> Int {
  bit(group[0]) + bit(group[1]) + bit(group[2]) + bit(group[3]) + bit(group[4])
}

fn bit(is_in: Bool) -> Int {
  if is_in { 1 } else { 0 }
}

// The distance from each place to each other. A stop that a short route doesn't use is at the base.
pub type Grid = [[Km; max_stops + 1]; max_stops + 1]

// Each distance is rounded to a whole km, which can leave one this much longer than a detour.
pub const rounding_km = 1

pub data Chart { km: Grid } where find_shortcut(km, rounding_km) is none

// It's shorter to go by `via` than to fly straight.
pub data Shortcut { from: Place, via: Place, to: Place }

// Finds one that saves more than `allowed_km`.
pub fn find_shortcut(km: Grid, allowed_km: Km) -> Shortcut? {
  claim (result is none) == every a: Place {
    every b: Place {
      every c: Place { km[a][c] <= km[a][b] + km[b][c] + allowed_km }
    }
  }

  for from in reverse 0..=base {
    for to in 0..=base {
      for via in 0..=base {
        if km[from][via] + km[via][to] + allowed_km < km[from][to] {
          return Shortcut { from, via, to }
        }
      }
    }
  }

  none
}

// Whether any distance is longer than a detour, and so needs the km that's allowed for rounding.
pub fn Chart.has_shortcut(self) -> Bool { find_shortcut(@km, 0) is not none }

// From the base to the first of these stops, and from each of them to the next.
pub spec fn Chart.outward_km(self, stops: [Int]) -> Int {
  require every stop in stops { 0 <= stop < max_stops }

  last = stops.last() else return 0
  earlier = stops[..stops.size - 1]
  @outward_km(earlier) + @km[earlier.last() else base][last]
}

// From the base, through the group's ranches in their listed order, and home.
pub fn Chart.flight_km(self, group: Group) -> Int {
  spec stops = range_list(0, max_stops).filter(stop => group[stop])
  claim result == if stops.last() is some(last) { @outward_km(stops) + @km[last][base] } else { 0 }

  var at: Place = base, km = 0
  for stop in 0..max_stops {
    spec visited = range_list(0, stop).filter(it => group[it])

    invariant km == @outward_km(visited) and at == (visited.last() else base)

    if not group[stop] { continue }
    km += @km[at][stop]
    at = stop
  }

  if at == base { 0 } else { km + @km[at][base] }
}

// How much longer the flight gets when `stop` joins those who joined `earlier`.
pub fn Chart.added_km(self, earlier: Group, stop: Stop) -> Int {
  claim -1 <= result <= 4_000
  claim @has_shortcut() or result >= 0

  var joined = earlier
  joined[stop] = true
  @flight_km(joined) - @flight_km(earlier)
}
