# Notes

## Open questions
None.

## Rules that must always hold
1. Every run of a test's history is in exactly one segment of each table.
2. No segment is shorter than the minimum length.
3. A split is kept only when its improvement exceeds the penalty.
4. A skipped run is neither a pass nor a failure, and a table's failures add up to those in the matrix's row, whatever runs are left out.
5. Pruning only saves time: no other way to divide the history has a lower penalized cost.
6. A shift lies inside its own plausible range.
7. Tests are grouped only if all their shifts could have come at the same run, and no shift is in two groups.
8. Scattered far outliers in up to one pass in five, fast or slow, neither hide a plain shift in timing nor make one, even where they begin or stop. Over 1,000 passes of 2 s with 5% noise, and outliers of 0.01 s or 600 s, a doubling or a 20% slowdown is found once and in its range at least 90% of the time, and at most 3% of steady histories get a shift.
9. A group's event range contains its overlap, and each of its runs is in the ranges of at least n − k of its n member shifts.
10. Two speeds that are scattered through a history, and each have at least 30% of its passes, neither make a shift nor hide one. Over 1,000 passes with 2% to 5% noise, and one speed 1.3 to 2 times the other, a 20% or 50% slowdown is found once and in its range at least 90% of the time, and at most 3% of steady histories get a shift.
11. With scattered outliers in up to one pass in five, a plain shift's range holds its true run, even when the shift is to or from their level. Over 1,000 passes with 5% noise, and retries that take twice the usual time, a doubling or a halving is found once and in its range at least 90% of the time, and the median range is at most 20 runs wide.
12. With `allow_for_pace`, a change in speed that a whole run shares is reported for the suite, and not as any test's shift, even among cached runs or when most tests later leave. A change in up to 30% of the tests stays theirs, and in its range, whichever tests take part in each run. That's 30% of the tests that count, follow the pace, and have a timed pass within 50 runs on each side of the change. Where runs take turns at shards, a change in most of a shard needs a full run at least every 25 runs, one on each side of it, and four of the shard's tests that don't change. Beyond that share, or without those, it may be misplaced or go to the suite, and two large changes close together may count as one. This holds but for the limits under "A shared machine" in LIMITS.md, such as tests that drop to 0 s, and the clock's rounding on a faster machine. Over 100 tests by 1,000 runs with 5% noise, a 20% slowdown is found once and in its range at least 90% of the time, at most 3% of steady tests get a shift, and a steady suite gets one at most 10% of the time.
13. Rules 1 to 3 hold for the suite's table and for adjusted tables too.
14. Every pace is finite and above zero.
15. Shifts, ranges, failure rates, medians, paces and groups are what they'd be if every test had been skipped in the runs that `left_out_runs` lists.
16. That list's order and repeats change no table.

## Other rules
- A matrix with fewer runs than the minimum length is refused. A test that merely has too few usable runs, such as a new one, gets a single segment.
- Each signal has its own table, so that a shift says which of the two changed.
- Only the durations of passes count, since a failure often stops early or times out.
- The minimum length counts usable runs, so skipped runs don't help a period to reach it.
- Skipped runs between two periods belong to the earlier segment.
- A plausible range runs from the first to the last cut whose improvement is at most -2 ln(1 - √confidence) below the shift's, with the neighboring shifts held fixed. It includes the unusable runs just before a plausible cut, and isn't limited by the minimum length.
- A range in timing may be wider than that. This is so if, within 64 usable runs of the shift, a far outlier is like the other side: within half the shift's size of that side's median. Each of those runs is then a trial of which side it's more like, and the range also takes in the plausible cuts for a shift in that rate.
- A run is usable for failure rate if it passed or failed, and for timing if it passed and has a duration. Unusable runs are treated like skipped ones.
- Timing is compared by ratio, and is taken to vary by at least 1% and by at least half a clock tick. A duration under one tick counts as a tick.
- Timing is also taken to vary as much as the whole history does, except in a quieter era, which goes by its own noise. An era has at least 48 usable runs, and its noise has to differ by more than chance.
- A duration more than three standard deviations from the median around it is a spike, and moves no shift. Segment medians still include spikes.
- The minimum length decides how long a burst of spikes can be. It's shorter than that, and than 16 runs. So at 1 nothing is a spike, and at 2 a pair of timeouts is a period, unless spikes are frequent there.
- Such a burst moves no shift only if it's well clear of the noise. Those of its runs that fall within three standard deviations aren't spikes, and can add up to a shift. With 5% noise, 9 runs that are 20% slower make one in most histories, and 9 that are 50% slower almost never do.
- In a spell of frequent spikes, which is one in 25 usable runs or more, far outliers are set aside before anything else is measured. They're spikes too, even in a burst of the minimum length, unless they come too thickly for chance. So a brief period there may need more runs. Far means five standard deviations, by a measure of noise that the outliers raise somewhat.
- Would-be outliers are a second speed, and count as noise, where they're over 28% of a history's usable runs, or well over a quarter of a long stretch's. Far then means about twice the distance between the speeds, or more, and passes that far out are still set aside.
- A spike says almost nothing about which side of a shift it's on, so spikes near a shift widen its range. They still count toward the minimum length. In a stretch so noisy that a spike isn't unusual there, it counts as the median around it.
- A change in how much durations vary isn't a shift.
- A group needs two different tests, and may mix the two signals. The run with the most tests gets its group first. On a tie, it's the one with the most shifts, and then the latest. A shift that coincides with no other test's is in no group.
- A group's `earliest` and `latest` are its members' overlap. Its event range runs from the first to the last run that's in at least n − k of its n member shifts' ranges. If each range misses on its own with a chance of 1 − confidence, k is the least number such that the chance of k misses or fewer is at least the confidence. An exact tie may round either way.
- `group_shifts` takes the confidence that its shifts were found with, and refuses the values that the setting refuses.
- `group_shifts` tells tests apart by their index alone, so two matrices' tests need numbers of their own.

## Rules of `left_out_runs`
- It's empty by default. It may be in any order, repeat a run, or hold every run.
- Runs keep their numbers. A failure in a listed run counts among a segment's `failures` and its `left_out_failures`, in both tables, and doesn't help it to reach the minimum length. Any other listed run is a skip.
- A listed run has no pace, and no say in which tests count or are adjusted.
- A negative or infinite duration in a listed run isn't refused.
- A number past the last run is refused, even if the matrix has no tests, and the error gives the first such number in the list. The matrix's shape is checked before the list, and its durations after.
- Listed runs still count toward the runs that a matrix needs, so leaving out too many gives single segments, and no error.

## Rules of `allow_for_pace`
- It's off by default. There's then no pace and no suite table, and no test is adjusted. Failure-rate tables, and which matrices are refused, don't depend on it.
- A run's pace is how many times their usual duration its tests took, by their timed passes. The known paces have a median of 1.
- A test whose median duration is under 20 clock ticks is too brief to count. A run has a pace just when at least ten tests that count have a timed pass in it.
- The pace depends on the clock tick, and on no other setting.
- A matrix with no tests gives an empty list of paces, since nothing then limits its number of runs.
- Tests that join, leave, fail or are skipped don't distort the pace, so long as some others carry on across that run. Nor do far outliers in up to one pass in five, or tests that slow down one by one.
- An adjusted test's timing shifts are found from its durations divided by the pace, and a run with no pace is unusable for that. Its segments keep their counts and median as measured, and also give the median at pace 1 of their timed passes that have a pace.
- A test isn't adjusted if it's too brief, has no timed pass with a pace, or doesn't follow the pace. Its timing table is then as with the setting off, with no median at pace 1.
- A test that partly follows the pace is adjusted in full or not at all. It's adjusted unless it clearly follows less than half of the pace's moves outside cached runs, so where the pace never moves, it's adjusted.
- Tests that don't follow the pace still count toward a run's ten, but its pace goes by them only if it has no others.
- Where over 30% of the tests change at one run, but not all, the pace goes with the majority of those that ran within about 64 runs on each side. Tests that were away for longer have a say only if fewer than three others do.
- Two runs within 64 of each other are of different shards if they have under a quarter of the smaller one's tests in common. A run is full if it has two thirds of the tests of each, and one of them is within four runs of it.
- A shard's run is measured against the nearest full run before or after it, whichever its tests agree with best, so a change in most of them goes by the whole suite's majority. If nearly all of them change, it's put where the pace would otherwise jump. With a full run on only one side, the shard goes by its own majority.
- Runs that share no test with the rest, directly or through other runs, go by the majority of their own tests.
- A cached run is one whose timed passes took under a third of their usual time in all. A test's usual time is the median of its nearest 63 timed passes, and a large suite is judged by a sample of at least 100 of a run's tests. A shard's run also has to take under a third of its tests' time in the full runs around it.
- A cached run has no say in which tests are adjusted. It still has a pace, and its passes are still usable, so where they don't fit that pace they're outliers.
- A pace, or a duration at pace 1, that no float can hold counts as the nearest that one can.
- The suite's table divides the paces as a timing table divides durations, under the same settings, except that a pace has no clock tick. A run with no pace is like a skipped one. The suite's shifts belong to no test, and join no group.
