//! Analyzes a made-up test suite, and prints what changed. Usage: job [--pace] [TESTS RUNS]
//! With `--pace`, the suite runs on a shared machine, and the analysis allows for that.
use job::Matrix;
use std::{env, error::Error, time::Instant};
use stet_flaky::{Analysis, Segment, Settings, Signal, Timeline};

fn main() -> Result<(), Box<dyn Error>> {
    let mut args = env::args().skip(1).peekable();
    let allow_for_pace = args.next_if_eq("--pace").is_some();
    let (test_count, run_count) = match &args.collect::<Vec<_>>()[..] {
        [] => (20, 2000),
        [tests, runs] => (tests.parse()?, runs.parse()?),
        _ => return Err("usage: job [--pace] [TESTS RUNS]".into()),
    };
    let mut matrix = Matrix::simulated(test_count, run_count);
    if allow_for_pace {
        matrix = matrix.on_a_shared_machine();
    }

    let started = Instant::now();
    let analysis = matrix.analyze(&Settings { allow_for_pace, ..Settings::with_defaults() })?;
    eprintln!("analyzed {test_count} tests over {run_count} runs in {:.2?}", started.elapsed());

    for tables in &analysis.tests {
        print_shifts(&tables.failure_rate);
        print_shifts(&tables.timing);
    }
    for group in &analysis.groups {
        println!(
            "runs {} to {}: tests {:?} changed together",
            group.event_earliest, group.event_latest, group.tests
        );
    }
    print_suite(&analysis);
    Ok(())
}

fn print_suite(analysis: &Analysis) {
    let Some(suite) = &analysis.suite else { return };
    for segment in &suite.segments {
        let pace = segment.median_pace.map_or("unknown".into(), |pace| format!("{pace:.2}"));
        println!("runs {} to {}: the suite's pace was {pace}", segment.start, segment.end - 1);
    }
    let tests = 0..analysis.tests.len();
    let unadjusted: Vec<_> = tests.filter(|&test| !analysis.tests[test].is_adjusted).collect();
    println!("tests {unadjusted:?} weren't adjusted for the pace");
}

fn print_shifts(timeline: &Timeline) {
    for (shift, sides) in timeline.shifts.iter().zip(timeline.segments.windows(2)) {
        let [before, after] = [&sides[0], &sides[1]].map(|side| describe(side, &shift.signal));
        println!(
            "test {} at run {} ({} to {}): {before} -> {after}",
            shift.test_index, shift.run, shift.earliest, shift.latest
        );
    }
}

fn describe(segment: &Segment, signal: &Signal) -> String {
    match (signal, segment.median_at_pace_1, segment.median_duration) {
        (Signal::Timing, Some(seconds), _) => format!("{seconds:.2} s at pace 1"),
        (Signal::Timing, None, Some(seconds)) => format!("{seconds:.2} s"),
        _ => {
            // `failures` includes those in left-out runs, which have no say in the rate.
            let failures = segment.failures - segment.left_out_failures;
            format!("{failures} of {} failed", segment.passes + failures)
        }
    }
}

#[test]
fn a_failure_in_a_left_out_run_is_not_described_as_part_of_the_rate() {
    use stet_flaky::Outcome;

    let mut outcomes = [Outcome::Passed; 10];
    outcomes[..3].fill(Outcome::Failed);
    let settings = Settings { left_out_runs: vec![0, 1], ..Settings::with_defaults() };
    let analysis = stet_flaky::analyze(&outcomes, &[2.0; 10], 10, &settings).unwrap();
    let segment = &analysis.tests[0].failure_rate.segments[0];
    assert_eq!(describe(segment, &Signal::FailureRate), "1 of 8 failed");
}
