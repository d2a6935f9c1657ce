// Measures a layout with the allocator that a program with tasks gets, such as a server.

import tasks
import ./layouts

fn main() -> u8 {
  tasks.all(() => layouts.run(), () => {}).0
}
