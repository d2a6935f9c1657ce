// Measures replaced trackers with the allocator that a program without tasks gets.

import ./replacing

fn main() -> u8 { replacing.run() }
