# Notes

## Open questions
None.

## Rules that must always hold
In rules 1 to 3, a table is a test's, adjusted or not, or the suite's. A change is answered rightly if it's found once and in its range.

1. Every run of a history is in exactly one segment of each table.
2. No segment is shorter than the minimum length.
3. A split is kept only when its improvement exceeds the penalty.
4. A skipped run is neither a pass nor a failure, and a table's failures add up to those in the matrix's row, whatever runs are left out.
5. Pruning only saves time: no other way to divide the history has a lower penalized cost.
6. A shift lies inside its own plausible range.
7. Tests are grouped only if all their shifts could have come at the same run, and no shift is in two groups.
8. Scattered far outliers in up to one pass in five, fast or slow, neither hide a plain shift in timing nor make one, even where they begin or stop. Over 1,000 passes of 2 s with 5% noise, and outliers of 0.01 s or 600 s, a doubling or a 20% slowdown is answered rightly at least 90% of the time, and at most 3% of steady histories get a shift.
9. A group's event range contains its overlap, and has just the runs that are in the ranges of at least n − k of its n member shifts. If each range misses on its own with a chance of 1 − confidence, k is the least number such that the chance of k misses or fewer is at least the confidence. An exact tie may round either way.
10. Two speeds that are scattered through a history, and each have at least 30% of its passes, neither make a shift nor hide one. Over 1,000 passes with 2% to 5% noise, and one speed 1.3 to 2 times the other, a 20% or 50% slowdown is answered rightly at least 90% of the time, and at most 3% of steady histories get a shift.
11. With scattered outliers in up to one pass in five, a plain shift's range holds its true run, even when the shift is to or from their level. Over 1,000 passes with 5% noise, and retries that take twice the usual time, a doubling or a halving is answered rightly at least 90% of the time, and the median range is at most 20 runs wide.
12. With `allow_for_pace`, the suite's changes are told from the tests'.
    - **A change in speed that a whole run shares is the suite's,** and no test's shift, even among cached runs or when most tests later leave.
    - **A change in up to 30% of the tests stays theirs,** and in its range, whichever tests take part in each run. That's 30% of the tests that count, follow the pace, and have a timed pass within 50 runs on each side of the change.
    - **Where runs take turns at shards,** a change in most of a shard needs a full run at least every 25 runs, one on each side of it, and four of the shard's tests that don't change.
    - **Beyond that share, or without those,** a change may be misplaced or go to the suite, and two large changes close together may count as one.
    - **The rates** are for 100 tests by 1,000 runs with 5% noise. A 20% slowdown is answered rightly at least 90% of the time. At most 3% of steady tests get a shift, and a steady suite gets one at most 10% of the time.
    - **The exceptions** are the limits under "A shared machine" in LIMITS.md, such as tests that drop to 0 s, and the clock's rounding on a faster machine.
13. Every pace is finite and above zero.
14. Shifts, ranges, failure rates, medians, paces, groups, and which tests count or are adjusted, are what they'd be if every test had been skipped in the runs that `left_out_runs` lists. That list's order and repeats change no table.

## Other rules

### Refusals
- A matrix with several faults is refused for the first of these: too few runs, a partial row, sizes that differ, a listed run past the last, and a bad duration. The bad duration that's named is the earliest in the first row that has one. The list is checked even if the matrix has no tests.
- Unusable and left-out runs count toward the runs that a matrix needs. A test with too few usable runs, such as a new one, gets a single segment, and no error.
- `group_shifts` refuses the confidences that the setting refuses.

### Segments and ranges
- An unusable run is treated like a skipped one. Between two periods, such runs belong to the earlier segment.
- A plausible range runs from the first to the last cut whose improvement is at most -2 ln(1 - √confidence) below the shift's, with the neighboring shifts held fixed. It includes the unusable runs just before a plausible cut, and isn't limited by the minimum length.
- A range in timing may be wider than that. This is so if, within 64 usable runs of the shift, a far outlier is like the other side: within half the shift's size of that side's median. Each of those runs is then a trial of which side it's more like, and the range also takes in the plausible cuts for a shift in that rate.

### Timing
- Timing is compared by ratio, and a duration under one clock tick counts as a tick. A change in how much durations vary isn't a shift.
- Timing is taken to vary by at least 1%, by at least half a tick, and by as much as the whole history does, except in a quieter era, which goes by its own noise. An era has at least 48 usable runs, and its noise has to differ by more than chance.
- A duration more than three standard deviations from the median around it is a spike. It moves no shift, and says almost nothing about which side of one it's on, so spikes near a shift widen its range. It still counts toward the minimum length and the segment's median. In a stretch so noisy that a spike isn't unusual there, it counts as the median around it.
- A burst of spikes is shorter than the minimum length, and than 16 runs. So at 1 nothing is a spike, and at 2 a pair of timeouts is a period, unless spikes are frequent there. A burst's runs that fall within three standard deviations aren't spikes, and can add up to a shift.
- In a spell of frequent spikes, which is one in 25 usable runs or more, far outliers are set aside before anything else is measured. They're spikes too, even in a burst of the minimum length, unless they come too thickly for chance. So a brief period there may need more runs. Far means five standard deviations, by a measure of noise that the outliers raise somewhat.
- Would-be outliers are a second speed, and count as noise, where they're over 28% of a history's usable runs, or well over a quarter of a long stretch's. Far then means about twice the distance between the speeds, or more, and passes that far out are still set aside.

### Groups
- A group may mix the two signals. The run with the most tests gets its group first. On a tie, it's the one with the most shifts, and then the latest.
- `group_shifts` tells tests apart by their index alone, so two matrices' tests need numbers of their own.

### The pace
- The pace depends on the clock tick and the left-out runs, and not on the minimum length, the penalty or the confidence.
- A matrix with no tests gives an empty list of paces, since nothing then limits its number of runs.
- Tests that join, leave, fail or are skipped don't distort the pace, so long as some others carry on across that run. Nor do far outliers in up to one pass in five.
- Tests that slow down one by one don't distort it either, with two limits that LIMITS.md gives. They can where runs take turns at shards and full runs are rare, and where each change is too small to see in its test.
- A test that partly follows the pace is adjusted in full or not at all. It's a sleeper if it clearly follows less than half of the pace's moves outside cached runs, so where the pace never moves, no test is one.
- Sleepers still count toward a run's ten tests, but its pace goes by them only if it has no others.
- A segment's median at pace 1 is of its timed passes that have a pace. A test that isn't adjusted has none.
- The majority that settles a change in over 30% of the tests is of those that ran within about 64 runs on each side. Tests that were away for longer have a say only if fewer than three others do. Runs that share no test with the rest, directly or through other runs, go by the majority of their own tests.
- Two runs within 64 of each other are of different shards if they have under a quarter of the smaller one's tests in common. A run is full if it has two thirds of the tests of each, and one of them is within four runs of it.
- A shard's run is measured against the nearest full run before or after it, whichever its tests agree with best, so a change in most of them goes by the whole suite's majority. If nearly all of them change, it's put where the pace would otherwise jump. With a full run on only one side, the shard goes by its own majority.
- A run is taken as cached if its timed passes took under a third of their usual time in all. A test's usual time is the median of its nearest 63 timed passes, and a large suite is judged by a sample of at least 100 of a run's tests. A shard's run also has to take under a third of its tests' time in the full runs around it.
- A cached run still has a pace, and its passes are still usable, so where they don't fit that pace they're outliers.
- A pace, or a duration at pace 1, that no float can hold counts as the nearest that one can.
- The suite's table divides the paces as a timing table divides durations, under the same settings, except that a pace has no clock tick. A run with no pace is like a skipped one.
