# Measuring memory
A tracker's budget is a promise about real memory, which only a built program shows. Each measurement here runs in a process of its own, and compares how much that process's peak grew with what the budgets allow. It passes if the growth is within that, and above a third of it.

A program gets one allocator if it runs tasks and another if it doesn't, and the two round sizes differently. So with_tasks.stet and without_tasks.stet build the same measurements into two programs. The table in [measurements.stet](measurements.stet) says which kinds are taken with which.

| File | What it measures | What is allowed | Run by |
|-|-|-|-|
| [layouts.stet](layouts.stet) | Trackers of about 200 sizes while their keys are replaced, both new, and loaded and merged | Their budgets | test/memory.sh |
| [one_offs.stet](one_offs.stet) | A duplicate, trackers with fine buckets, and one with large histograms | Their budgets | test/memory.sh |
| [replacing.stet](replacing.stet) | Programs that keep dropping and replacing whole trackers, in three long trials and 60 drawn ones | Their budgets, and 2,097,152 bytes | test/replacing.sh |

Run those scripts from the package's top. `test/replacing.sh 400` draws more trials. They print only the measurements that fail, each with the command that takes it again, such as `tmp/measure-memory/with_tasks layout 3`.

## Adding a measurement
- For another size of tracker, add a row to `Large` in layouts.stet.
- For another run of replaced trackers, add to `long_trials` in replacing.stet.
- For anything else, write a function in one_offs.stet that ends with `fits`, and add a row to `Kind` in measurements.stet. The compiler then shows where to count it and call it.

Take the measurement's own memory before you first read the peak, and keep it alive to the end. Otherwise it's either counted against the tracker or lent to it. If a tracker is over its budget, look first at the prices in budget.stet, and at how places.stet takes its blocks.
