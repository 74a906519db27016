[package]
name = "glue"
edition = "2024"

# This lets cargo and your editor find the glue. stet builds each module's file, whichever is named here.
[lib]
path = "src/scale.rs"

[workspace]

[dependencies]
