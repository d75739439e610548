//! Sizes at which anything quadratic would take hours.
use job::Matrix;
use std::ops::RangeInclusive;
use std::time::{Duration, Instant};
use stet_flaky::{Group, Settings, Shift, Signal};

#[test]
fn a_thousand_tests_over_twenty_thousand_runs() {
    let analysis = Matrix::simulated(1000, 20_000).analyze(&Settings::with_defaults()).unwrap();
    for (kind, run) in [(1, 8000), (2, 14_000)] {
        // A group's overlap is what all its members share, so one member's near miss can move it.
        let group = analysis.groups.iter().find(|group| group.latest.abs_diff(run) <= 1);
        let Group { tests, event_earliest, event_latest, .. } =
            group.expect("the change has a group");
        assert!((*event_earliest..=*event_latest).contains(&run));
        assert!(tests.len() >= 95 && tests.iter().all(|test| test % 10 == kind), "{tests:?}");
    }
}

#[test]
fn histories_of_two_million_runs() {
    let analysis = Matrix::simulated(5, 2_000_000).analyze(&Settings::with_defaults()).unwrap();
    let shifts = analysis
        .tests
        .iter()
        .map(|tables| (tables.failure_rate.shifts.len(), tables.timing.shifts.len()));
    assert_eq!(shifts.collect::<Vec<_>>(), [(0, 0), (1, 0), (0, 1), (0, 0), (0, 0)]);
}

#[test]
fn histories_of_two_million_runs_with_one_in_five_cached() {
    let mut matrix = Matrix::simulated(3, 2_000_000);
    matrix.durations.iter_mut().step_by(5).for_each(|seconds| *seconds = 0.01);
    let analysis = matrix.analyze(&Settings::with_defaults()).unwrap();
    let shifts = analysis.tests.iter().map(|tables| tables.timing.shifts.len());
    assert_eq!(shifts.collect::<Vec<_>>(), [0, 0, 1]);
    assert!(analysis.tests[2].timing.shifts[0].run.abs_diff(1_400_000) < 10);
}

#[test]
fn histories_of_two_million_runs_on_two_kinds_of_machine() {
    let mut matrix = Matrix::simulated(3, 2_000_000);
    for runs in matrix.durations.chunks_mut(5) {
        runs[..2].iter_mut().for_each(|seconds| *seconds *= 3.0);
    }
    let analysis = matrix.analyze(&Settings::with_defaults()).unwrap();
    let shifts = analysis.tests.iter().map(|tables| tables.timing.shifts.len());
    assert_eq!(shifts.collect::<Vec<_>>(), [0, 0, 1]);
    let Shift { earliest, latest, .. } = analysis.tests[2].timing.shifts[0];
    assert!((earliest..=latest).contains(&1_400_000));
}

#[test]
fn a_history_of_two_million_runs_that_doubles_among_retries() {
    let mut matrix = Matrix::simulated(1, 2_000_000);
    matrix.durations[1_000_000..].iter_mut().for_each(|seconds| *seconds *= 2.0);
    matrix.durations.iter_mut().skip(3).step_by(5).for_each(|seconds| *seconds *= 2.0);
    let analysis = matrix.analyze(&Settings::with_defaults()).unwrap();
    let shifts = &analysis.tests[0].timing.shifts;
    assert_eq!(shifts.len(), 1);
    assert!((shifts[0].earliest..=shifts[0].latest).contains(&1_000_000));
    assert!(shifts[0].latest - shifts[0].earliest < 20);
}

fn shift(test_index: usize, earliest: usize, latest: usize) -> Shift {
    Shift { test_index, signal: Signal::Timing, run: earliest, earliest, latest, improvement: 1.0 }
}

#[test]
fn a_hundred_thousand_equal_groups() {
    let shifts: Vec<_> = (0..200_000).map(|i| shift(i % 2, i / 2, i / 2)).collect();
    assert_eq!(stet_flaky::group_shifts(&shifts, 0.95).unwrap().len(), 100_000);
}

/// These calls need about a second at most, so the limit leaves room for a slow machine.
fn group_quickly(shifts: &[Shift], shape: &str) -> Vec<Group> {
    let started = Instant::now();
    let groups = stet_flaky::group_shifts(shifts, 0.95).unwrap();
    let elapsed = started.elapsed();
    assert!(elapsed < Duration::from_secs(20), "{shape} took {elapsed:.0?}");
    groups
}

#[test]
fn a_growing_suite_whose_tests_all_shift_together() {
    let shifts: Vec<_> = (0..2000)
        .flat_map(|event| (0..event + 2).map(move |test| shift(test, 20 * event, 20 * event)))
        .collect();
    assert_eq!(group_quickly(&shifts, "a growing suite").len(), 2000);
}

#[test]
fn events_are_grouped_quickly_in_any_order_of_size() {
    const EVENTS: usize = 2000;
    let orders: [(&str, fn(usize) -> usize); 5] = [
        ("shrinking", |event| EVENTS - event),
        ("growing", |event| event),
        ("largest at both ends", |event| event.abs_diff(EVENTS - event)),
        ("largest in the middle", |event| EVENTS - event.abs_diff(EVENTS - event)),
        ("scattered", |event| event * 769 % EVENTS),
    ];
    for (order, size) in orders {
        // Vague shifts leave no gap between events, so those can't be taken one at a time.
        for vagueness in [0, 30, 3000] {
            let mut shifts = Vec::new();
            for event in 0..EVENTS {
                let run = 20 * event;
                shifts.extend((1..size(event) + 3).map(|test| shift(test, run, run + test % 5)));
                shifts.push(shift(0, run, run + vagueness));
            }
            let groups = group_quickly(&shifts, &format!("{order}, with vagueness {vagueness},"));
            assert_eq!(groups.len(), EVENTS);
        }
    }
}

#[test]
fn ranges_are_grouped_quickly_however_they_overlap() {
    const COUNT: usize = 100_000;
    let shapes: [(&str, fn(usize) -> Shift, RangeInclusive<usize>); 4] = [
        ("nested", |i| shift(i, i, 2 * COUNT - i), 1..=1),
        ("nested in one test", |i| shift(0, i, 2 * COUNT - i), 0..=0),
        // Where runs tie, the number of groups depends on which goes first.
        ("a chain", |i| shift(i, i, i + 1), COUNT / 3..=COUNT / 2),
        ("sliding", |i| shift(i, i / 5, i / 5 + 499), 40..=80),
    ];
    for (shape, shift_at, expected) in shapes {
        let shifts: Vec<_> = (0..COUNT).map(shift_at).collect();
        let count = group_quickly(&shifts, shape).len();
        assert!(expected.contains(&count), "{shape} made {count} groups");
    }
}
