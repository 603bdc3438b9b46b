# Notes

## Open questions
- **Which API do the storefronts speak?** SPEC.md names none, so README.md defines a small one. A
  real store needs an adapter in front of it.
- **How many stores are "enough"?** Taken as one for each required language, anywhere in the world.
  A territory may go without a language if its own store isn't ready.

## Rules that must always hold
1. No store is ever told to publish before the agreed moment.
2. No store is ever told to publish outside the territories that it's licensed for.
3. The release goes ahead only when every required language has an approving store.
4. An approval counts only for the exact page list that the store reviewed.
5. The decision comes before the earliest cutoff, while every store can still withdraw.
6. A store that may have been told to publish is never forgotten. After a postponement it has either
   confirmed the withdrawal, or is reported as unconfirmed.
