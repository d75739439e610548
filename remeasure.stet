// Measures the runs again, once each test's steady periods are known.

import ./consensus { Estimate, Poll }
import ./noise { min_noise }
import ./panel { Panel }
import ./periods { Periods }

// Where the tests usually take about the same time, both measures of a cached run fit, and chance
// would pick between them from run to run. So the typical level has to fit clearly better, which is
// taken to mean that the passes are spread over less than this share of the width.
const max_spread_share = 0.5

// A run is measured against its tests' own periods. If none of the panel's tests can measure it, it
// keeps its `earlier` estimate, apart from the drift.
//
// In a cached run, the tests may all take the same time, whatever they usually do. It's then
// measured against one typical level, which keeps its pace from depending on which tests it has.
pub fn by_periods(
  panel: Panel,
  periods: Periods,
  earlier: [Estimate],
  settle: pure fn(Poll) -> Estimate?,
) -> List<Estimate> {
  by_own = panel.beyond((test_index, at) => periods.usual_at(test_index, at), settle)
  by_typical = cached_beyond_typical(panel, periods, settle)
  List.filled_by(panel.run_count(), at => match (by_own[at], by_typical[at]) {
    (none, _) => earlier[at].moved(periods.drift_at(at))
    (some(own), some(typical)) if typical.noise < max_spread_share * own.noise => typical
    (some(own), _) => own
  })
}

// Returns how far each cached run is beyond the typical level, and none for the other runs.
fn cached_beyond_typical(
  panel: Panel,
  periods: Periods,
  settle: pure fn(Poll) -> Estimate?,
) -> List<Estimate?> {
  if not panel.kinds.has(:cached) { return List.filled(panel.run_count(), none) }
  typical = periods.typical_level().map(level => Estimate { level, noise: min_noise, count: 1 })
  panel.beyond((_, at) => if panel.kinds[at] is :cached { typical } else { none }, settle)
}
