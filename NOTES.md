# Notes

## Open questions
- **May a long job fill a gap on machines that aren't reserved?** Here it may. If a reserved machine
  then fails, the repair may have to wait for that job. That delay is put down to the failure. The
  other choice is to keep every spare machine idle in case it's needed.
- **What if no switch has enough working machines for the oldest job?** Here its reservation is
  kept until its start, in case they come back. After that, younger jobs go ahead until they do.
- **Do the nodes share a clock?** Here they do, and reuse after a time limit depends on it.
- **Can the scheduler fail?** Here only machines and the network do.

## Rules that must always hold
1. A gap-filling job never pushes back the oldest job's reserved start.
2. No calculation advances until all its members have joined the same launch.
3. Machines from a failed launch are reused only after they confirm stopping or their time limit
   passes, so no machine is ever given a job while it's still busy with another.
4. A job gets exactly as many machines as it asked for, all under one switch.
5. No reservation changes without a true explanation.
6. No job is lost: one whose launch fails keeps its place in the queue.
