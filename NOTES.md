# Notes

## Open questions
SPEC.md is a brief, so these were decided here. Each can change a verdict.

- **Which routines are "affected"?** Just the replaced ones. Their callers and callees aren't. If a
  routine is inlined, the patch has to replace the routines that it's inlined into.
- **When is a task checked?** At the start, and at the instant its last replaced routine returns. A
  kernel that polls its tasks will finish later, by up to its polling period or more.
- **What does a nudge do?** It ends an interruptible sleep early, and the script carries on from the
  next step. No system call is restarted.
- **Do tasks affect each other?** Only by forking. There are no locks, and no queue for a processor.

## Rules that must always hold
1. No task ever has old and new versions of patched routines on its stack together.
2. A child starts on its parent's version.
3. Code is released only when the count of tasks using it is exactly zero, and no task runs it again.
   That goes for the old code after a patch, and for the new code after a reversal.
4. A task's mask says that it's safe exactly when no replaced routine is on its stack.
5. The completion time is when the last task left. If there's none, every holdout is named.
6. A nudge wakes only an interruptible sleeper that is holding things up.
7. If the report says "never", waiting longer wouldn't help.
