// Tells an operator where a tour's distances differ from their list.
import ../../src/corrections { Difference }
import ./tour_parts { leg_text }

pub view DifferencesAlert(heading: Str, differences: List<Difference>) {
  if not differences.is_empty() {
    <div class="alert warning differences" role="status">
      <p>{heading}</p>
      <ul>
        for i, it in differences key i {
          <li>"{it.leg}: {leg_text(it.listed_km, it.priced_km)}"</li>
        }
      </ul>
    </div>
  }
}
