use job::Matrix;
use stet_flaky::{Analysis, Outcome, Settings};

fn analyze(matrix: &Matrix) -> Analysis {
    matrix.analyze(&Settings { allow_for_pace: true, ..Settings::with_defaults() }).unwrap()
}

#[test]
fn the_setting_is_off_by_default() {
    let analysis = Matrix::simulated(20, 500).analyze(&Settings::with_defaults()).unwrap();
    assert!(analysis.paces.is_empty() && analysis.suite.is_none());
    assert!(analysis.tests.iter().all(|tables| !tables.is_adjusted));
}

#[test]
fn on_a_shared_machine_only_the_tests_that_slowed_down_are_split() {
    let analysis = analyze(&Matrix::simulated(40, 2000).on_a_shared_machine());
    for (test, tables) in analysis.tests.iter().enumerate() {
        assert_eq!(tables.is_adjusted, test % 10 != 3, "test {test}");
        assert_eq!(tables.timing.shifts.len(), usize::from(test % 10 == 2), "test {test}");
    }

    let tests: Vec<_> = analysis.groups.iter().map(|group| &group.tests[..]).collect();
    assert_eq!(tests, [[1, 11, 21, 31], [2, 12, 22, 32]]);
    assert!(analysis.suite.unwrap().shifts.iter().any(|shift| shift.run == 1700));
}

#[test]
fn a_thousand_tests_over_twenty_thousand_runs() {
    let analysis = analyze(&Matrix::simulated(1000, 20_000).on_a_shared_machine());
    let tests = analysis.tests.iter().enumerate();
    assert!(tests.clone().all(|(test, tables)| tables.is_adjusted == (test % 10 != 3)));
    let wrong =
        tests.filter(|(test, tables)| tables.timing.shifts.len() != usize::from(test % 10 == 2));
    assert!(wrong.count() <= 10);
}

/// The tests that slow down, at run 14,000, are three quarters of their shard.
#[test]
fn a_thousand_tests_in_shards_with_a_full_run_now_and_then() {
    let mut matrix = Matrix::simulated(1000, 20_000).on_a_shared_machine();
    for (test, row) in matrix.outcomes.chunks_mut(20_000).enumerate() {
        let shard = if test % 10 == 2 || test % 30 == 0 { 0 } else { 1 + test / 250 };
        for (run, outcome) in row.iter_mut().enumerate() {
            if run % 25 != 7 && run % 5 != shard {
                *outcome = Outcome::Skipped;
            }
        }
    }

    let analysis = analyze(&matrix);
    let wrong =
        analysis.tests.iter().enumerate().filter(
            |(test, tables)| match &tables.timing.shifts[..] {
                [] => test % 10 == 2,
                [shift] => test % 10 != 2 || !(shift.earliest..=shift.latest).contains(&14_000),
                _ => true,
            },
        );
    assert!(wrong.count() <= 10);
}

/// Anything quadratic in the number of runs would take hours.
#[test]
fn a_suite_of_half_a_million_runs() {
    let analysis = analyze(&Matrix::simulated(12, 500_000).on_a_shared_machine());
    for (test, tables) in analysis.tests.iter().enumerate() {
        assert_eq!(tables.timing.shifts.len(), usize::from(test == 2), "test {test}");
    }
}
