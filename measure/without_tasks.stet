// Takes a measurement with the allocator that a program without tasks gets.

import ./measurements

fn main() -> u8 { measurements.run(:without_tasks) }
