#!/bin/sh
# Builds the library for Rust, and runs the caller and its tests. It runs in the package's folder.
set -eu

stet build --lib rust flaky.stet -o dist/rust
cargo test --offline --quiet --release --manifest-path hosts/rust/Cargo.toml
cargo run --offline --quiet --release --manifest-path hosts/rust/Cargo.toml
cargo run --offline --quiet --release --manifest-path hosts/rust/Cargo.toml -- --pace

# README.md has to show the example as it is, and what it prints.
shown() { sed -n "/^\`\`\`$1\$/,/^\`\`\`\$/{/^\`\`\`\$/q;/^\`/!p;}" README.md; }
printed=$(cargo run --offline --quiet --release --manifest-path hosts/rust/Cargo.toml --example first)
shown rust | diff - hosts/rust/examples/first.rs
test "$printed" = "$(shown text)" || { echo "README.md's example printed: $printed"; exit 1; }
