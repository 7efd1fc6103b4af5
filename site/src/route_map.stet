// A sketch of a tour's route. The solid line is the flight as it stands.
import ../../src/tours { Summary }
import ./sketch { Point }
import ./tour_parts { StopNumber, km_text }

// `km` has the distances among the base and then each stop.
pub view RouteMap(tour: Summary, km: List<List<Int>>) {
  live points = sketch.lay_out(km)
  live listed = List.filled_by(tour.route.size, stop => stop + 1)
  live confirmed =
    @listed.filter(place => tour.prices?.stops.get(place - 1)?.standing == :confirmed)

  <figure class="card stack">
    <svg viewBox="0 0 {sketch.width} {sketch.height}" role="img" aria-label="A sketch of the route">
      for (from, to) in legs(@listed) key (from, to) {
        <Leg class="listed" from={@points[from]} to={@points[to]}/>
      }
      for (from, to) in legs(@confirmed) key (from, to) {
        <Leg class="flown" from={@points[from]} to={@points[to]}/>
      }
      for (from, to) in legs(if @confirmed.is_empty() { @listed } else { @confirmed })
          key (from, to) {
        <LegLength from={@points[from]} to={@points[to]} km={km[from][to]}/>
      }
      for place, point in @points key place {
        <g class="place" class.base={place == 0} class.confirmed={@confirmed.has(place)}>
          <circle cx={point.x} cy={point.y} r="13"/>
          <text x={point.x} y={point.y}>
            if place == 0 { "H" } else { "{place}" }
          </text>
        </g>
      }
    </svg>
    <figcaption class="stack">
      <ol>
        for stop, name in tour.route key stop {
          <li class="named-stop">
            <StopNumber index={stop} is_confirmed={@confirmed.has(stop + 1)}/>{name}
          </li>
        }
      </ol>
      <small class="muted">
        "H is the base. This is sketched from the distances, so north isn't up."
        if tour.prices is none { " Only the ranches on the route can see who has confirmed." }
      </small>
    </figcaption>
  </figure>
}

// The legs from the base, through these places, and home. One place has a single leg, flown twice.
fn legs(places: [Int]) -> List<(Int, Int)> {
  path = [0] + places + [0]
  List.filled_by(
    if places.size < 2 { places.size } else { places.size + 1 },
    at => (path[at], path[at + 1]),
  )
}

view Leg(from: Point, to: Point, ...line) {<line x1={from.x} y1={from.y} x2={to.x} y2={to.y} .../>}

// A short leg has no room for its length.
view LegLength(from: Point, to: Point, km: Int) {
  if sketch.distance(from, to) > 84.0 {
    <text class="length" x={(from.x + to.x) / 2.0} y={(from.y + to.y) / 2.0}>{km_text(km)}</text>
  }
}
