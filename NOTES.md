# Notes

## Open questions about the spec
- **Is someone who waits for the right to upgrade a reader or a writer?** If three wait and each
  upgrades, the last has to sit through two writers, so the readers' promise can't cover them. They
  wait in the writers' line.
- **When does an upgrader arrive as a writer?** A waiting writer can't enter until the upgrader has
  left, so an upgrade can't queue behind it. It counts as arriving when it asked for the right.

## Rules that must always hold
1. A writer is always alone inside.
2. A waiting reader sits through at most one writer. All the waiting readers enter together.
3. Writers enter in the order that they arrived, and no stream of readers can starve them.
4. A waiter that times out leaves no trace: those who waited only because of it enter at once, and
   nobody else does.
5. At most one thread holds the right to upgrade, and no other writer gets in between its reading
   and its writing, or between a writer's writing and its reading after a downgrade.
6. Nobody is left waiting when it's their turn.
