// Each of 1,500 analysts has as many assignments as she may.
import /test/support/workload { most_assignments }

fn main() { workload.run(others_have: most_assignments) }
