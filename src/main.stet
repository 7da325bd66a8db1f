// Compiles control formulas in real numbers to a fixed-point integer program.
fn main() -> u8 { 0 }
