//! Analyzes a made-up test suite, and prints what changed. Usage: job [TESTS RUNS]
use job::Matrix;
use std::{env, error::Error, time::Instant};
use stet_flaky::{Settings, Timeline};

fn main() -> Result<(), Box<dyn Error>> {
    let (test_count, run_count) = match &env::args().collect::<Vec<_>>()[1..] {
        [] => (20, 2000),
        [tests, runs] => (tests.parse()?, runs.parse()?),
        _ => return Err("usage: job [TESTS RUNS]".into()),
    };
    let matrix = Matrix::simulated(test_count, run_count);

    let started = Instant::now();
    let analysis = matrix.analyze(&Settings::with_defaults())?;
    eprintln!("analyzed {test_count} tests over {run_count} runs in {:.2?}", started.elapsed());

    for tables in &analysis.tests {
        print_shifts(&tables.failure_rate);
    }
    Ok(())
}

fn print_shifts(timeline: &Timeline) {
    for (shift, sides) in timeline.shifts.iter().zip(timeline.segments.windows(2)) {
        let [before, after] = [&sides[0], &sides[1]]
            .map(|side| format!("{} of {} failed", side.failures, side.passes + side.failures));
        println!(
            "test {} at run {} ({} to {}): {before} -> {after}",
            shift.test_index, shift.run, shift.earliest, shift.latest
        );
    }
}
