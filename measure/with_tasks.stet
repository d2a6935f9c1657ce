// Takes a measurement with the allocator that a program with tasks gets, such as a server.

import tasks
import ./measurements

fn main() -> u8 {
  tasks.all(() => measurements.run(:with_tasks), () => {}).0
}
