// Measures replaced trackers with the allocator that a program with tasks gets, such as a server.

import tasks
import ./replacing

fn main() -> u8 {
  tasks.all(() => replacing.run(), () => {}).0
}
