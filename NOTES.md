# Notes

## Open questions
- **Does a chain still hold when a story in the middle of it is withdrawn?** Here it doesn't: every
  verdict on a withdrawn story stops counting, even if readers then have more pairs to compare.
- **How far does a contradiction reach?** Here a verdict that lies on a circle supports no exclusion.
  Other verdicts on the same stories still do, since they hold however the editor breaks the circle.
- **What of a verdict that was given before its reader declared a connection?** Here it stops counting.

## Rules that must always hold
1. No story is excluded unless enough others to fill the shortlist stand above it, each by a chain of
   verdicts that nothing contradicts.
2. Exclusions never leave too few stories to fill the shortlist.
3. Nobody judges a story that they've declared a connection to.
4. No exclusion rests on a story that has been withdrawn.
5. No two readers hold the same pair at once, and nobody is dealt a pair whose answer is known.
6. No verdict or declaration is lost once it's acknowledged, whatever crashes or runs at the same time.
