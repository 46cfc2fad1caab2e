// Laws about several calls. This file has no `pub module` line, so users can't import it.
import ./bandpack { Plan }

// A plan that's read from its own bytes is the same plan, on any computer with enough lines.
pub proof fn plan_reads_back(plan: Plan, max_lines: Int) {
  require plan.lines() <= max_lines
  claim Plan.from_bytes(plan.to_bytes(), max_lines) == plan
}
