// Measures a layout with the allocator that a program without tasks gets.

import ./layouts

fn main() -> u8 { layouts.run() }
