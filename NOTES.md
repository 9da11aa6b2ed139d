# Notes

## Open questions
- **What if the dates can't say which of two things came first?** Two scenes may share a day and
  have no times, or a letter may arrive on the day of a scene. SPEC.md is silent. The program doesn't
  guess: nothing passes between them until times put them in order. So it may list a use that is
  fine, but a guess never hides one that isn't.
- **Does a listener know a fact if the teller had no source for it?** No, since every chain has to
  end at a witness. So one slip by an author also lists each use that depends on it.

## Rules that must always hold
1. Knowledge follows the order of events in the story, whatever order the books came out in.
2. Nobody passes on a fact before learning it.
3. A letter informs no one until it arrives.
4. Every chain shown ends at a witness.
5. If the news could have reached someone, they're shown as knowing it.
6. The list of uses with no source has every such use, and nothing else.
7. No line of a story is skipped in silence. If one can't be understood, I'm told which.
