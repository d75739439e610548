use stet_flaky::{analyze, Outcome, Settings};

fn main() -> Result<(), Box<dyn std::error::Error>> {
    // Each test has a row of runs, oldest first.
    // At run 120, test 0 turns flaky and test 1 slows down.
    let run_count = 200;
    let (mut outcomes, mut durations) = (Vec::new(), Vec::new());
    for test in 0..2 {
        for run in 0..run_count {
            let fails = test == 0 && run >= 120 && run % 3 == 0;
            outcomes.push(if fails { Outcome::Failed } else { Outcome::Passed });
            // A duration is in seconds, or is NaN if it wasn't measured.
            durations.push(if test == 1 && run >= 120 { 3.0 } else { 2.0 });
        }
    }

    let analysis = analyze(&outcomes, &durations, run_count, &Settings::with_defaults())?;
    for segment in &analysis.tests[0].failure_rate.segments {
        println!("runs {}..{}: {} failures", segment.start, segment.end, segment.failures);
    }
    for group in &analysis.groups {
        let runs = group.event_earliest..=group.event_latest;
        println!("tests {:?} changed together: search runs {runs:?}", group.tests);
    }
    Ok(())
}
