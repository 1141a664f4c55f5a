// Briefings that each suspend 5,000 assignments, and the searches and handovers that follow.
// slow/assignments.stet gives everyone else the most assignments too.
import ./support/workload

fn main() { workload.run(others_have: 1) }
