// Briefings that each suspend 5,000 assignments, and the searches for them. slow/assignments.stet
// gives everyone else the most assignments too.
import ./support/workload

fn main() { workload.run(others_have: 1) }
