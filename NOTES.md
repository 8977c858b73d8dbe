# Notes

## Open questions
None so far. SPEC.md is a brief, so the numbers and the commands are this program's choices.

## What must always hold
1. Sewing never makes cloth, and never loses any.
2. A seam is let out only by what's folded into it.
3. If the server says that a coat would fit a child after some alterations, then it does, in every
   measurement.
4. Every patch keeps the whole list of children who wore its cloth before.
5. Nobody else can touch my household's things, and a coat leaves only when both households agree.
6. What the server has confirmed is still there after a crash, and a swap is never half done.
