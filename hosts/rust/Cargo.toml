[package]
name = "job"
version = "0.1.0"
edition = "2021"

[dependencies]
stet_flaky = { path = "../../dist/rust" }
