//! Analyzes a made-up test suite, and prints what changed. Usage: job [TESTS RUNS]
use job::Matrix;
use std::{env, error::Error, time::Instant};
use stet_flaky::{Segment, Settings, Signal, Timeline};

fn main() -> Result<(), Box<dyn Error>> {
    let (test_count, run_count) = match &env::args().collect::<Vec<_>>()[1..] {
        [] => (20, 2000),
        [tests, runs] => (tests.parse()?, runs.parse()?),
        _ => return Err("usage: job [TESTS RUNS]".into()),
    };
    let matrix = Matrix::simulated(test_count, run_count);

    let started = Instant::now();
    let analysis = matrix.analyze(&Settings::with_defaults())?;
    eprintln!("analyzed {test_count} tests over {run_count} runs in {:.2?}", started.elapsed());

    for tables in &analysis.tests {
        print_shifts(&tables.failure_rate);
        print_shifts(&tables.timing);
    }
    for group in &analysis.groups {
        println!(
            "runs {} to {}: tests {:?} changed together",
            group.event_earliest, group.event_latest, group.tests
        );
    }
    Ok(())
}

fn print_shifts(timeline: &Timeline) {
    for (shift, sides) in timeline.shifts.iter().zip(timeline.segments.windows(2)) {
        let [before, after] = [&sides[0], &sides[1]].map(|side| describe(side, &shift.signal));
        println!(
            "test {} at run {} ({} to {}): {before} -> {after}",
            shift.test_index, shift.run, shift.earliest, shift.latest
        );
    }
}

fn describe(segment: &Segment, signal: &Signal) -> String {
    match (signal, segment.median_duration) {
        (Signal::Timing, Some(seconds)) => format!("{seconds:.2} s"),
        _ => format!("{} of {} failed", segment.failures, segment.passes + segment.failures),
    }
}
