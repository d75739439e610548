# Reviews

## 2027-01-09, at 218fff8

I called a release build from Rust, and found four bugs. All need `allow_for_pace`, and none gives a warning.

These found nothing:
- 96,000 random matrices, with extreme durations and settings. None panicked, and `left_out_runs` always gave the result of skipping those runs.
- 20,000 sets of heavily tied shifts, against a brute-force grouping.
- Known shifts, with the pace off, among outliers, two and three speeds, periodic patterns, coarse clocks and zero durations. Only the limits that README.md gives showed.
- Times for steady, drifting, constant and periodic data, with penalties from 0 to 10^9 and minimum lengths from 1 to 3,000. The shapes were 200 tests by 20,000 runs, 1 by 4 million, 10 by 400,000 and 100,000 by 40. No call took over 7 s.

### Bugs, worst first

Each case has 100 tests by 1,000 runs, counted from 0. `allow_for_pace` is on, and the other settings are the defaults. A result is a pass of 2 s unless the case says otherwise. "Times the cycle" means times 1, 1.1 and 0.9 in turn, starting from run 0. "With noise" means 5% noise, and "under load" is README.md's load.

**1. If some runs have only a smoke suite, a change in 12 tests is blamed on other tests and on the suite.**
- Input: tests 0 to 19 are in every run. The other 80 are skipped, except in runs 0, 10, 20 and so on. Tests 0 to 11 take twice as long from run 500. Every duration is times the cycle.
- Right answer: tests 0 to 11 shift at run 500, and nothing else does. They're 12% of the tests that count (NOTES.md, rule 12), and skipped tests "don't distort the pace". Every full run shows 88 tests unchanged. With the setting off, test 0 has its shift, and tests 12 and 20 have none.
- It did: tests 0 to 11 have no shift. Tests 12 to 19, which never changed, have one at run 501, and are the only group. The suite's pace goes from 0.71 to 1.42 there.
- Without the cycle, the 12 keep their shifts, but the suite still doubles. With noise, no load and a 20% slowdown, 13% of the changed tests were answered rightly, and the suite had a shift in 20 matrices of 20. When only 6 tests slowed by 20%, it had one in 18 of 20.

**2. Among sleepers, a change in under 30% of the tests goes to the tests that didn't change.**
- Input: tests 0 to 49 are times the cycle, and tests 50 to 99 sleep, so they aren't. Tests 0 to 25 take 20% longer from run 500.
- Right answer: tests 0 to 25 shift at run 500, and nothing else does. They're 26% of the tests that count (rule 12), and README.md says that sleepers can be half of the tests.
- It did: tests 0 to 25 have no shift. Tests 26 to 49 have one at run 500, and are the only group. The suite's pace goes from 0.92 to 1.10.
- With noise and under load, none of 520 changed tests was answered rightly. With 40 sleepers and 30 changed tests, those kept their shifts, but 43% of the steady tests got one.

**3. A change during other tests' failures is put at the wrong run, and its range misses.**
- Input: tests 20 to 99 fail in runs 480 to 519. Tests 0 to 14 take 2.4 s from run 500.
- Right answer: those 15 shift at run 500, or at least their ranges hold it. Their durations step exactly there, and tests that fail "don't distort the pace".
- It did: they shift at run 496. Test 0's range is 496 to 496, and so is their group's event range, so the user searches the wrong commit.
- With noise, 2 of 150 were answered rightly, and 8 of 150 under load.

**4. When some tests drop to 0 s, steady tests get shifts.**
- Input: tests 0 to 29 pass in 0 s from run 600, as when they're stubbed out. Every other duration is times the cycle.
- Right answer: those 30 shift at run 600, and nothing else does (rule 12).
- It did: all 100 tests have a timing shift, and form one group at run 600. Test 30's medians at pace 1 are 2 and 1.999998. Run 702's pace is 0.99, where run 492's is 1.
- With noise and under load, 46% of the steady tests got a shift, and 4% if 20 tests dropped. With noise and no load, the suite got one in 13 matrices of 20.

### For the owner to decide

These follow the rules as written, or fall between them, but could mislead. The first three are the ones that README.md doesn't warn of plainly.
- **With the pace on, a change in runs that have no pace is lost.** Only tests 0 to 8 run from run 500 on, and test 0 doubles at run 750. It has no shift, though it has one with the setting off.
- **Is rule 12's 30% of all the tests that count, or of those that exist at the time?** Tests 20 to 99 join at run 600, and tests 0 to 14 slow by 20% at run 300. The suite gets that shift, and no test does. The durations can't settle this one, unlike bug 1.
- **A test that stops following the pace gets false shifts,** whether it's adjusted or not. With noise and under load, 10 tests took a constant 0.5 s from run 600. None of 200 had just that one shift.
- Under load, five tests that took half of it all got false shifts, and formed groups. With 60 noiseless sleepers, all 40 other tests did, and the suite had none. When 55 tests slowed, the other 45 got the shift.
- With the pace off, false shifts came in 285 of 300 steady histories where each duration was recorded twice in a row, in 107 where timeouts came in threes, and in 297 where a third of the history had two speeds.
- With the pace off, a doubling was answered rightly in 24 of 300 histories with 30% of passes cached. One that lasted 10 runs was found in 4, among 20% timeouts.

## 2027-01-09, at d2b227e

This is a second look at the same code, where the review above didn't go. I called a release build from Rust, and found three more bugs. All need `allow_for_pace`, and none gives a warning. In each, the whole suite changes speed and no test does.

These found nothing:
- 3,000 failure histories of up to 1,700 runs, against a search that doesn't prune, with penalties from 0 to 100 and minimum lengths from 1 to 40.
- How often ranges hold the true run, for both signals, at confidences from 0.5 to 0.999.
- With the pace off: outages of 9 runs or more, a shift where the noise also changes, skewed and heavy-tailed noise, and outliers that begin or stop at a shift.
- With the pace on: tests that take turns in shards, a nightly run on a slower machine, tests that join around a machine change, changes near either end, and suites of 10 to 1,000 tests.
- Other units of time, rows in reverse order, and 16 threads calling at once. All gave the same shifts.
- Times with over 600,000 shifts, from 5,000 tests by 20,000 runs to 100 by a million. No call took over 19 s, and grouping took under 2 s of that.

### Bugs, worst first

The terms are as above: 100 tests by 1,000 runs, `allow_for_pace` on, and a pass of 2 s unless the case says otherwise. Figures with noise are from 10 matrices each.

**5. If most tests leave some time after a machine change, the rest get a shift where nothing changed.**
- Input: every test takes 4 s from run 400. Tests 40 to 99 are skipped from run 500 on.
- Right answer: the suite shifts at run 400, and nothing else does. A change that a whole run shares is the suite's (rule 12), and tests that leave "don't distort the pace". Tests 0 to 39 take exactly 4 s on both sides of run 500. That's the answer given if no test leaves, or if the machine changes at run 200.
- It did: tests 0 to 39 have one shift, at run 500, from 2 s to 4 s at pace 1. They form a group whose event range is 500 to 500, so the user searches the wrong commit. The suite's pace is 1, then 2 from run 400, and then 1 again from run 500, though the machine never recovered.
- It's the same if the 60 fail from run 500, and the 40 then join the group of their failures. It also happens when tests are renamed: let every test take 3 s from run 300, and skip tests 10 to 54 from run 500 and tests 55 to 99 before it. Tests 0 to 9 shift at run 500, and so does the suite.
- With noise, all 400 tests that stayed got a shift, with or without load. When 90 tests left after a 20% slowdown, all 100 that stayed got one, and 86 under load. It didn't happen when under half left.

**6. If some whole runs are cached, the quicker tests are taken for sleepers.**
- Input: tests 0 to 19 take 0.1 s, and the rest 2 s. All take 50% longer from run 505. In runs 0, 10, 20 and so on, every test passes in 0.05 s instead, as when a commit is built again.
- Right answer: the suite shifts at run 505, no test does, and every test is adjusted (rule 12). Far outliers in up to one pass in five make no shift (rule 8), and tests 0 to 19 follow the machine in full. That's the answer given if the cached runs are skipped.
- It did: tests 0 to 19 aren't adjusted, have a shift at run 505, and form a group.
- With noise and under load, and no other change, 149 of 200 quick tests weren't adjusted, and got false shifts. With every fifth run cached all 200 did, and with every twentieth, none.

**7. On a faster machine, the clock's rounding becomes the tests' shifts.**
- Input: test t takes 22 + t ms. From run 600 it takes half that, rounded to the millisecond with halves going up. Durations are given in seconds, so the default `clock_tick` is the right one.
- Right answer: the suite shifts at run 600, and no test does (rule 12). Every test's time halved, to within the half a tick that NOTES.md allows for.
- It did: all 50 odd tests have a shift at run 600, and form a group. Test 1's median at pace 1 goes from 23 ms to 23.9 ms.
- Noise hides this unless the machine is much faster. At four times as fast, 29% of tests got a shift with 2% noise, and 5% with 5% noise. At ten times and 5% noise, 41% did, and 18% under load. At twice as fast and 2% noise, it was at most 3%.

### For the owner to decide

The first two are the ones that README.md doesn't warn of.
- **Two events close together can give a group whose event range holds neither.** 50 tests went from 5% to 20% failures at run 500, and 50 others at run 520. Over 75 of the 100 formed one group in all 200 matrices, and its event range missed both runs in 72. At 40 runs apart, the largest group's missed both in 145. This follows the rules, but README.md says to search that range.
- **If every test is renamed at one run, the suite can get a shift there.** Every test takes 3 s from run 300, and tests 50 to 99 replace tests 0 to 49 at run 500. The suite's pace falls from 1.5 to 1 there, though no test spans that run. With noise and no machine change, the suite got a shift in 4 matrices of 10.
- Does rule 10 cover two machines that take turns in streaks? With the pace off, a test that takes 2 s for five runs and 3 s for the next five, throughout, gets a shift at run 981, with a range of 5 to 999. With 3% noise and machines at 2 s and 4 s, a doubling was missed in all 500 histories. README.md only says that runs are assumed to be independent.
- A test that took 0 s until run 600, and 2 s after, is too brief to be adjusted. Under load, none of 100 had just that one shift.
- Under load, when the 30 tests that slowed by 20% had 1% noise and the rest had 15%, 83% were answered rightly.
- With the pace off and 6% timeouts, a test that took 100 times as long in its last 10 runs was answered rightly in 57% of histories.
