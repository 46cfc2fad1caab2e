// Laws about several calls. This file has no `pub module` line, so users can't import it.
import ./bandpack { Plan }

// Every sample of any strip of whole frames is restored exactly, under any plan.
pub proof fn strip_is_restored(plan: Plan, strip: [u16]) {
  require strip.size % (plan.camera.bands * plan.camera.columns) == 0
  claim bandpack.unpack(plan, bandpack.pack(plan, strip)) == strip
}

// A plan that's read from its own bytes is the same plan, on any computer with enough lines.
pub proof fn plan_reads_back(plan: Plan, max_lines: Int) {
  require plan.lines() <= max_lines
  claim Plan.from_bytes(plan.to_bytes(), max_lines) == plan
}
