//! Stands in for the part of an analysis job that gathers results, by making some up.
use stet_flaky::{stet, Analysis, BadMatrix, Outcome, Settings};

/// A row for each test, and a column for each run.
pub struct Matrix {
    pub outcomes: Vec<Outcome>,
    pub durations: Vec<f64>,
    pub run_count: usize,
}

impl Matrix {
    /// Makes a suite in which every tenth test, from test 1, turns flaky at 40% of its history.
    /// Every tenth from test 2 slows down at 70%. Others always pass, or fail at a steady rate.
    /// One run in twenty is skipped.
    pub fn simulated(test_count: usize, run_count: usize) -> Matrix {
        let mut random = Random(1);
        let mut matrix = Matrix { outcomes: Vec::new(), durations: Vec::new(), run_count };
        for test in 0..test_count {
            for run in 0..run_count {
                let failure_rate = match test % 10 {
                    1 if run >= run_count * 4 / 10 => 0.3,
                    1 | 4 => 0.01,
                    _ => 0.0,
                };
                matrix.outcomes.push(if random.unit() < 0.05 {
                    Outcome::Skipped
                } else if random.unit() < failure_rate {
                    Outcome::Failed
                } else {
                    Outcome::Passed
                });

                let has_slowed = test % 10 == 2 && run >= run_count * 7 / 10;
                let seconds = if has_slowed { 2.4 } else { 2.0 };
                matrix.durations.push(seconds * (0.8 + 0.2 * (random.unit() + random.unit())));
            }
        }
        matrix
    }

    /// Moves the suite to a machine whose load comes and goes, and which is replaced at 85% of the
    /// history by one that takes half the time. Every tenth test, from test 3, sleeps, and so feels
    /// neither.
    pub fn on_a_shared_machine(mut self) -> Matrix {
        let (mut random, mut load) = (Random(2), 0.0);
        let paces: Vec<f64> = (0..self.run_count)
            .map(|run| {
                load = 0.9 * load + 0.1 * (random.unit() - random.unit());
                f64::exp(load) * if run < self.run_count * 85 / 100 { 1.0 } else { 0.5 }
            })
            .collect();
        for (test, row) in self.durations.chunks_mut(self.run_count).enumerate() {
            if test % 10 != 3 {
                row.iter_mut().zip(&paces).for_each(|(seconds, pace)| *seconds *= pace);
            }
        }
        self
    }

    pub fn analyze(&self, settings: &Settings) -> Result<Analysis, stet::Error<BadMatrix>> {
        stet_flaky::analyze(&self.outcomes, &self.durations, self.run_count, settings)
    }
}

/// SplitMix64, so that every run sees the same results.
struct Random(u64);

impl Random {
    fn unit(&mut self) -> f64 {
        self.0 = self.0.wrapping_add(0x9e3779b97f4a7c15);
        let mut bits = (self.0 ^ (self.0 >> 30)).wrapping_mul(0xbf58476d1ce4e5b9);
        bits = (bits ^ (bits >> 27)).wrapping_mul(0x94d049bb133111eb);
        ((bits ^ (bits >> 31)) >> 11) as f64 / (1u64 << 53) as f64
    }
}
