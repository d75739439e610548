use job::Matrix;
use stet_flaky::{stet, BadMatrix, Outcome, Settings, Shift, Signal};

#[test]
fn only_the_tests_that_turned_flaky_are_split() {
    let analysis = Matrix::simulated(40, 2000).analyze(&Settings::with_defaults()).unwrap();
    for (test, tables) in analysis.tests.iter().enumerate() {
        let shifts = &tables.failure_rate.shifts;
        assert_eq!(shifts.len(), usize::from(test % 10 == 1), "test {test}");
        assert!(shifts.iter().all(|shift| shift.run.abs_diff(800) < 30));
        assert!(shifts.iter().all(|shift| (shift.earliest..=shift.latest).contains(&800)));
    }
}

#[test]
fn only_the_tests_that_slowed_down_are_split() {
    let analysis = Matrix::simulated(40, 2000).analyze(&Settings::with_defaults()).unwrap();
    for (test, tables) in analysis.tests.iter().enumerate() {
        let shifts = &tables.timing.shifts;
        assert_eq!(shifts.len(), usize::from(test % 10 == 2), "test {test}");
        assert!(shifts.iter().all(|shift| shift.run.abs_diff(1400) < 10));
    }
}

#[test]
fn tests_that_changed_together_are_grouped() {
    let analysis = Matrix::simulated(40, 2000).analyze(&Settings::with_defaults()).unwrap();
    let tests: Vec<_> = analysis.groups.iter().map(|group| &group.tests[..]).collect();
    assert_eq!(tests, [[1, 11, 21, 31], [2, 12, 22, 32]]);

    let slowdowns: Vec<_> =
        analysis.tests.iter().flat_map(|tables| tables.timing.shifts.clone()).collect();
    assert_eq!(stet_flaky::group_shifts(&slowdowns, 0.95).unwrap(), analysis.groups[1..]);
}

#[test]
fn segments_cover_each_history_and_keep_its_failures() {
    let matrix = Matrix::simulated(20, 500);
    let settings = Settings { min_length: 7, penalty: Some(1.0), ..Settings::with_defaults() };
    let analysis = matrix.analyze(&settings).unwrap();
    for (tables, row) in analysis.tests.iter().zip(matrix.outcomes.chunks(500)) {
        let (mut next, mut failures) = (0, 0);
        for segment in &tables.failure_rate.segments {
            assert_eq!(segment.start, next);
            assert!(segment.passes + segment.failures >= 7);
            next = segment.end;
            failures += segment.failures;
        }
        assert_eq!(next, 500);
        assert_eq!(failures, row.iter().filter(|outcome| **outcome == Outcome::Failed).count());
    }
}

#[test]
fn a_bad_matrix_is_refused_with_its_reason() {
    let result = Matrix::simulated(1, 9).analyze(&Settings::with_defaults());
    assert!(matches!(result, Err(stet::Error::Failed(BadMatrix::TooFewRuns))));

    let mut matrix = Matrix::simulated(2, 10);
    (matrix.outcomes[13], matrix.durations[13]) = (Outcome::Passed, -1.0);
    let error = matrix.analyze(&Settings::with_defaults()).unwrap_err();
    assert_eq!(error.to_string(), "test 1 passed run 3 with a negative or infinite duration");
}

#[test]
fn bad_settings_are_refused() {
    let default = Settings::with_defaults;
    for settings in [
        Settings { min_length: 0, ..default() },
        Settings { clock_tick: 0.0, ..default() },
        Settings { confidence: 1.0, ..default() },
        Settings { penalty: Some(-1.0), ..default() },
        Settings { penalty: Some(f64::NAN), ..default() },
    ] {
        let Err(stet::Error::Call(error)) = Matrix::simulated(1, 50).analyze(&settings) else {
            panic!("{settings:?} was accepted");
        };
        assert_eq!(error.kind, stet::ErrorKind::InvalidArgument);
    }
}

#[test]
fn grouping_refuses_the_confidences_that_the_setting_does() {
    for confidence in [0.0, 1.0, -0.5, 95.0, f64::INFINITY, f64::NAN] {
        let error = stet_flaky::group_shifts(&[], confidence).unwrap_err();
        assert_eq!(error.kind, stet::ErrorKind::InvalidArgument, "{confidence}");
    }
}

#[test]
fn a_backward_range_is_refused() {
    let shift = Shift {
        test_index: 0,
        signal: Signal::Timing,
        run: 5,
        earliest: 5,
        latest: 4,
        improvement: 1.0,
    };
    let error = stet_flaky::group_shifts(&[shift], 0.95).unwrap_err();
    assert!(error.to_string().contains("a shift's range is backward"), "{error}");
}
