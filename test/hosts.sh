#!/bin/sh
# Builds the library for Rust, and runs the caller and its tests. It runs in the package's folder.
set -eu

stet build --lib rust flaky.stet -o dist/rust
cargo test --offline --quiet --release --manifest-path hosts/rust/Cargo.toml
cargo run --offline --quiet --release --manifest-path hosts/rust/Cargo.toml
cargo run --offline --quiet --release --manifest-path hosts/rust/Cargo.toml -- --pace
