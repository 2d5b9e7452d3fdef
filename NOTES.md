# Notes

## Open questions
SPEC.md is a short brief, so these are decisions that the owner may want to change.

- **How is the contest won?** The brief doesn't say. Here it's on points, which a crew earns for
  each of its dancers in each round. Spending takings costs no points.
- **How soon does an answer have to follow?** Here, in the very next round.
- **Is there one street, or many?** One for each server. Anyone who can reach the server may
  watch, or take a free place.
- **Should anything outlive the server?** Nothing is saved, so stopping the server ends the night.

## Rules that must always hold
1. A dancer reacts only to music that reaches the place where they stand.
2. An answer impresses only dancers who heard the original.
3. A repeated record is less exciting to anyone who remembers it, and to nobody else.
4. Each dancer counts for at most one crew at a time.
5. An exclusive that I buy is mine alone, and I never pay more than its price or than I have.
6. Nobody else can give orders to my crew, or see my queue.
7. The street report names everyone who moved, and gives a reason that's true.
