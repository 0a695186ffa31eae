# Notes

## Open questions
- Does the dog know her guard's scent at the start? SPEC.md doesn't say. He is her favorite, so she
  does, and he is the only person who is named before she has met anybody.
- Is a place's own smell, such as the bakery's bread, a scent that needs a visit, contact or breeze?
  It's taken to be scenery, which never changes or travels. Only people's scents are simulated.

## Rules that must always hold
1. Every scent comes from a real visit, contact or breeze.
2. Without a new source, a smell never grows stronger.
3. The narration names a person only after the dog has learned that person's scent.
4. She learns a scent only from its owner, in person.
5. The guard can always be found by nose, in time for the afternoon train.
6. He can't be found by blundering about: it takes the trail of somebody whose scent she has learned.
