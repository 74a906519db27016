[package]
name = "glue"
edition = "2024"

# This lets cargo and your editor find the glue. stet builds each module's file, whichever is named here.
[lib]
path = "src/scale.rs"

# The build sees only the glue, and the library's other source files that are listed here.
# files: src/pipe.rs

[workspace]

[dependencies]
