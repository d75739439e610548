use job::Matrix;
use stet_flaky::{stet, BadMatrix, Outcome, Settings};

fn leaving_out(left_out_runs: Vec<usize>) -> Settings {
    Settings { left_out_runs, ..Settings::with_defaults() }
}

#[test]
fn a_run_past_the_last_is_refused_with_its_number() {
    let error = Matrix::simulated(20, 200).analyze(&leaving_out(vec![5, 300, 200])).unwrap_err();
    assert!(matches!(error, stet::Error::Failed(BadMatrix::NoSuchRun { run: 300 })));
    assert_eq!(error.to_string(), "run 300 can't be left out, since it's past the last run");
}

#[test]
fn a_number_too_large_for_any_run_is_refused() {
    let result = Matrix::simulated(20, 200).analyze(&leaving_out(vec![5, usize::MAX]));
    let Err(stet::Error::Call(error)) = result else { panic!("{result:?}") };
    assert_eq!(error.kind, stet::ErrorKind::InvalidArgument);
    assert!(error.to_string().contains("left_out_runs[1]"), "{error}");
}

#[test]
fn half_the_runs_of_five_thousand_tests_over_twenty_thousand() {
    let mut matrix = Matrix::simulated(5000, 20_000).on_a_shared_machine();
    matrix.durations.iter_mut().step_by(2).for_each(|seconds| *seconds = -1.0);
    let settings = Settings { allow_for_pace: true, ..Settings::with_defaults() };
    let left_out_runs = (0..20_000).step_by(2).rev().collect();
    let mut listed = matrix.analyze(&Settings { left_out_runs, ..settings.clone() }).unwrap();

    for (tables, row) in listed.tests.iter_mut().zip(matrix.outcomes.chunks(20_000)) {
        let failures = row.iter().filter(|outcome| **outcome == Outcome::Failed).count();
        for segments in [&mut tables.failure_rate.segments, &mut tables.timing.segments] {
            assert_eq!(segments.iter().map(|segment| segment.failures).sum::<usize>(), failures);
            for segment in segments {
                segment.failures -= segment.left_out_failures;
                segment.skips += std::mem::take(&mut segment.left_out_failures);
            }
        }
    }

    // With those failures moved to the skips, it's as if the listed runs had been skipped.
    matrix.outcomes.iter_mut().step_by(2).for_each(|outcome| *outcome = Outcome::Skipped);
    assert!(listed == matrix.analyze(&settings).unwrap());
}
