# Figures and limits

This page says how well the library did on simulated results, where it goes wrong, and what to do then. None of it is proved. [README.md](README.md) explains the library's own words, such as shift, pace, shard and sleeper. The figures use these too:
- A change is **answered rightly** if its test gets just one shift, and that shift's range holds the true run.
- A **steady** test or suite never changed, so any shift that it gets is false.
- **5% noise** means that durations vary at random, with a standard deviation of 5%.
- A **spike**, or outlier, is a pass whose duration is far from those around it. It's set aside, so that it makes no shift.

## Any history

- Runs are assumed to be independent. Streaks of failures or a slow drift show up as several shifts, and a higher penalty gives fewer. Recording each duration twice in a row gave most steady histories a shift, so list such repeats in `left_out_runs`.
- A few dozen runs say little about noise, so short histories get more false shifts in timing. In simulations, 3% of steady 30-run histories got one, and so did up to 5% of 60-run histories whose last 20 runs were noisier.
- Spikes are told from shifts by statistics, so they mislead when they're not far past the noise. With 5% noise, a burst of 9 runs made a shift 70% of the time if they were 20% slower, and almost never if they were 50% slower. Four timeouts just before a 20% slowdown made its 95% range miss 7% of the time.
- A group shows coincidence, and isn't a test of significance. When 100 tests went from 5% to 20% failures at one run, the largest group's event range held that run in all of 2,000 trials, and was typically 22 runs wide. Its overlap missed in 46%. Members whose ranges miss often form a small group nearby, which isn't a second event.
- Two events close together can form one group, whose event range holds neither. When 50 tests turned flakier at one run and 50 others 20 runs later, it missed both a third of the time, and at 40 runs, over two thirds. If the members' own runs fall into two clusters, give each to `group_shifts` by itself.

## Cached passes, and other frequent outliers

Scattered passes that lie far outside the noise of the rest are spikes, up to one pass in five, whether fast or slow. They still count in a segment's median, and a test that's full of them takes about twice as long to analyze.

Each figure here is from 1,000 simulated histories of 1,000 passes, at 2 s with 5% noise. With 12% or 20% of them at 0.01 s or 600 s, a doubling or a 20% slowdown was found once, and in its range, 99% of the time or more. At most 0.2% of steady histories got a shift, even if the outliers began or stopped halfway.

A shift may be to or from the outliers' own level, as when a test doubles and its retries took twice as long. The durations can't settle the exact run then, so go by the range. With 12% or 20% retried, a doubling or a halving was found once, and in its range, 98% of the time, and that range was typically 3 to 6 runs wide.

These are the limits, at one in five unless it says otherwise:
- **More of them.** At 25%, a doubling was found 98% of the time, and at 27%, 74%. Over 28% they're a second speed, and one so far from the first is a lot of noise. So at 30% it was found 9% of the time, and outliers that stopped made a false shift in 62%.
- **Near the noise.** Outliers that stopped made a false shift in 69% of histories if they were 20% slower than the rest, in 10% if 30% slower, and in under 1% if 40% slower.
- **Brief periods.** A doubling that lasted 10 runs was found 1% of the time, 12 runs 19%, 15 runs 92% and 20 runs 98%. Periods that follow one another need more: a series of 40 runs each was found whole 96% of the time, and one of 25, 27%. The latest runs are such a period too: with 6% timeouts, a test that took 100 times as long in its last 10 runs was answered rightly 57% of the time.
- **Short histories.** By chance, these can have over 28%. A doubling was found 84% of the time in 30 runs, 90% in 60 and 97% in 100.
- **Clumps.** Outliers that came in pairs made a false shift in 4% of histories, and in threes 37%.
- **A very low minimum length.** At 1 nothing is a spike. At 2, a pair of timeouts is a period where they're rare, so with 3% of them a third of histories got a shift.

If you can tell cached or retried passes from the others, giving their durations as NaN avoids these limits.

## Two kinds of machine

Where each of two speeds has at least 30% of the passes, neither is a set of outliers. They count as noise, so a shift's range is wider: about 80 runs for a 20% slowdown, if one machine takes twice as long.

These figures are from 1,000 histories of 1,000 passes for each setting, with 2% to 5% noise, and one machine 1.3 to 2 times as slow. With 30% to 70% of the passes on it, a 20% or 50% slowdown was found once, and in its range, at least 97% of the time. At most 0.1% of steady histories got a shift. These are the limits:
- **Between one in five and 30%,** the rarer speed may count as outliers or as noise, and the line is at about 28%. In those settings a slowdown was still answered rightly at least 93% of the time, and at most 0.2% of steady histories got a shift. A far greater gap does worse, as under "More of them" above.
- **Outliers as well** have to be far from both speeds. With machines at 2 s and 4 s, and one pass in five at 0.01 s, 20 s or 600 s, a 20% slowdown was answered rightly at least 96% of the time. At 10 s that was 51%.
- **Two speeds in only a small part of a history** aren't taken for its usual noise, and make false shifts in that part. With 40% on a machine twice as slow for just 1,000 runs of 3,000, over 80% of histories got one. If whole runs land on a machine, `allow_for_pace` is the answer. Otherwise, analyze such a part by itself.
- **Machines that take turns in streaks,** such as five runs each, can make a shift or hide a doubling. `allow_for_pace` is the answer here too.

## A shared machine

This section is about `allow_for_pace`. A **smoke run** has only a small, fixed set of the tests, and an **outage** is a stretch in which many tests are skipped or fail.

### How well it does

These figures are from 200 simulated matrices each, of 100 tests by 1,000 runs with 5% noise. The load has a standard deviation of 9%, and a correlation of 0.9 from run to run. Without the setting, it gives every test a shift.
- Under 0.1% of steady tests got a shift under load, even with one pass in five cached, with tests joining and leaving, or with 20 sleepers, under 0.1% of which were adjusted. The same held with a machine twice as slow for some runs. The pace was typically within 0.6% of the truth.
- When 30 tests slowed by 20% at one run, or all 100 did one by one, 99% were answered rightly. Under 0.1% of the others got a shift, and with no load the suite never did.
- When every test slowed by 20% at one run, the suite had just that shift in every matrix, and under 0.1% of tests had one.
- When the machine slowed down, and 60 or 90 tests later left, under 0.1% of tests got a shift, with or without load.
- When 6 or 12 of 20 smoke tests slowed by 20%, and the other 80 were in every tenth run, 99% were answered rightly, and under 1% of the others got a shift. The same held when 15 tests slowed while 80 others were failing for 40 runs. With no load, the suite got a shift in under 1% of matrices.
- With a full run every 20 or 25, when 12 or 16 of a shard's 20 tests slowed by 20% or doubled, at least 98% were answered rightly, and under 1% of the others got a shift. The same held for 30 tests in a shard of 50. With no load, the suite got one in under 1% of matrices. When all 20 slowed by 20%, 97% were answered rightly.
- Under load, with every tenth or every fifth run wholly cached, under 0.1% of tests got a shift, though 20 were quick or slept.

### What the durations can't settle

Simple rules decide these cases, and NOTES.md has their details.
- **A test that partly follows the pace is adjusted in full, unless it clearly follows less than half of it.** Then it isn't adjusted at all. What's left can still make shifts. Under the load above, tests that took 10% or 90% of it got one under 1% of the time, but at 30%, 50% and 70% of it, that was 70%, 99% and 53%.
- **A change in up to 30% of the tests is theirs, and beyond that the pace goes with the majority.** That's of the tests that count, follow the pace, and have a timed pass within 50 runs on each side of the change. So tests that sit out smoke runs or a short outage are among them, and sleepers and tests that join much later aren't. With 45% slower, the change was still theirs, and no other test got a shift. With 55%, it was the suite's, and under load the rest seemed to speed up. With no load they were taken for sleepers. At 50%, it may go either way, or be shared.
- **If every test in the runs around a change has changed, it's put where the pace would otherwise jump.** The machine makes jumps too, so the range can miss. Under load, when the only 20 tests in a 40-run outage all slowed by 20%, 85% were answered rightly, and it's much the same if just one or two didn't slow. When all 20 smoke tests did, the suite got a small shift in one matrix of five. Search back to the last full run, and on to the next.
- **If runs take turns at shards, the full runs say whose a change is.** You needn't say which those are. A change in most of a shard is its tests', and in their ranges, if a full run comes at least every 25 runs and four of the shard's tests don't change. If nearly all do, it's put where the pace would otherwise jump, so a range can miss. Search from the full run before it to the one after.
- **Shards that share no test each go by their own majority.** If runs take turns at five sets of 20 tests, and 12 of one set slow down, that's taken for a change in the pace of its runs. Check such a change with the setting off.
- **A run that took under a third of its tests' usual time in all is taken as cached.** It has a pace, but no say in which tests sleep. So sleepers can't be told by scattered runs on a machine over three times as fast, and a cache that saves less than that can still confuse them with quick tests. Cached passes stay in each test's history as outliers, so a range can miss a change that came at a cached run, and ten cached runs in a row can be a period. Listing them in `left_out_runs` avoids all that.

### Its limits

These are the limits, from 20 to 100 matrices each:
- **Changes too small to see in a test** go into the pace. With 30 tests 1% slower, the suite got a shift in over half of the matrices, and at 2%, in 2%. Tests that slowed by 2% one by one were the suite's drift, and at 5% they weren't.
- **Two large events close together** can pass for one. When 30 tests slowed, and 30 others 2 runs later, it was the suite's change. From 5 runs apart, they kept their shifts. With shards and a full run every 25, they did from 50 runs apart.
- **A change in most of a shard needs a full run on each side,** and one while it lasts. Before the first full run or after the last, the shard goes by its own majority, so look again after the next one. Rarer full runs show less. With one every 200, 16 of a shard's 20 were still answered rightly 99% of the time, but when all 100 tests slowed one by one, only about 80% were. Check such changes with the setting off.
- **A very large change in a shard can look like a cache,** if it makes even the full runs three times as quick, for under about 30 of those tests' passes. The shard then goes by its own majority. That happened when 16 tests became 15 times as slow within the first 100 runs, but not at 12 times. Check it with the setting off.
- **Over many years,** the pace is handed on from test to test, and its errors add up to tenths of a percent. That can be a shift in the suite, so look at the size of one. With ten changes in each test over 20,000 runs, a quarter of matrices had one.
- **Sleepers** can be half of the tests. When 60% slept with no noise, they set the pace, and the others kept their false shifts. A run that has only sleepers says nothing about the machine, and its pace can misplace the suite's shifts, so list such runs in `left_out_runs`. It takes some runs to tell one: about 6% of sleepers were adjusted in 60 runs, and 40% in 30. A test whose own change cancels the machine's only one, at the same run, looks like a sleeper too.
- **With ten or twenty tests,** outliers are the majority of some runs, and can set those runs' paces, especially if they're retries that all take twice as long. If the pace is otherwise steady, about one test in ten may then be taken for a sleeper.
- **Tests that drop to 0 s,** as when they're stubbed out, can give the others shifts. When 30 did, half of the rest got one under load, and with no load the suite did in half of the matrices. A test that took 0 s for most of its history is too brief to be adjusted, even afterward. Give such durations as NaN.
- **A test that stops following the pace,** or starts to, gets false shifts under load, since it's adjusted throughout or not at all. Give each part a row of its own.
- **On a much faster machine, the clock's rounding** can become short tests' shifts. With no noise, 90 of 100 tests that took 22 to 121 ms got one when the machine became twice as fast, with halves rounded up. With 5% noise, it took four times as fast to give 5% one. Use a finer clock, or analyze each machine's runs apart.
- **A change in runs that have no pace is lost** for an adjusted test, as when only nine tests are left. Look at those runs with the setting off.
- **If every test is renamed at one run,** nothing links the two sides, and the suite can get a shift there. Keep a renamed test in its old row.

## Time and memory

The caller in hosts/rust analyzed 5,000 tests by 20,000 runs. That size, 100 million results, took 5 to 7 s on four cores and 0.9 GB, nearly all of it the matrix.

Listing half of those runs in `left_out_runs` took about half as long as listing none, with or without `allow_for_pace`.

`allow_for_pace` takes two to three times as long. 5,000 tests by 20,000 runs under load took 17 to 21 s and 1.2 GB, against 9 to 11 s without it, and with one pass in five cached, 35 s against 18 s. The ratio is higher where the call is quick anyway. It was about 5.5 with 95% of that matrix skipped (3 s), and 4 to 5 for 100 tests (0.8 s).

`group_shifts` can take minutes on hundreds of thousands of made-up shifts whose ranges overlap within a test, which `analyze` never makes.
