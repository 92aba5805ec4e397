# Notes

## Open questions
- **May the editor break a circle that stands above a story she's connected to?** Here she may, since
  it's another tangle, and that can decide her story's fate. With 2 places, the circle 2 > 3 > 4 > 2
  and 4 > 1, striking 2 > 3 excludes story 1, and striking 3 > 4 keeps it in contention. The
  alternative is to leave every circle that leads down to her story to its readers.
- **Should a withdrawn story still count toward a tangle?** Here it doesn't, since its verdicts don't.
  So the editor can withdraw the story that she's connected to, strike a verdict on a circle that
  was tangled with it, and reinstate it. The strike stands. The alternative is to refuse that strike.
- **Should `prefer`, `reinstate` and `next` say when a circle is left to its readers?** Here they still
  say that it goes to the editor, or that she has one to break, so its readers learn that it's theirs
  only from `circles` or `shortlist`.

## Rules that must always hold
1. No story is excluded unless enough others to fill the shortlist stand above it, each by a chain of
   verdicts that nothing contradicts.
2. Exclusions never leave too few stories to fill the shortlist.
3. Nobody judges a story that they've declared a connection to.
4. No exclusion rests on a story that has been withdrawn.
5. No two readers hold the same pair at once, and nobody is dealt a pair whose answer is known.
6. No verdict or declaration is lost once it's acknowledged, whatever crashes or runs at the same time.
7. An editor never overrules a reader within a tangle that has a story she has declared a connection to.
8. On a shared account, nothing is dealt, judged or declared in a reader's name unless the command gave
   that name.

## Other rules
- The shortlist has no order, so two stories that are both sure of a place aren't compared.
- A round never closes, so a late answer, strike or declaration can unsettle a shortlist that has been
  announced.
- A verdict that lies on a circle supports no exclusion. Other verdicts on the same stories still do.
- Every verdict on a withdrawn story stops counting, so no chain runs through that story.
- A verdict that was given before its reader declared a connection stops counting. A strike that was
  made before a declaration stands, so an exclusion may rest on it.
- If some pair is needed, and no reader who has joined may judge any that is, the round stays
  unsettled. `shortlist` says so, and names the first such pair, by its lower number and then its
  higher.
- A reader holds one pair at a time, for 72 hours unless `init --lease` says otherwise. After that
  others may be dealt it, but a late answer is taken until its reader moves on. A pair that has gone
  to another reader stays theirs even if the clock is set back.
- A reader whose hold has lapsed gets the same pair again, whatever its risk, if it's free and needed.
- While a circle stands, a pair that its verdicts would make needless isn't dealt either.
- A pair is held back if, taking each pending answer as a coin toss, it has an even chance or more of
  being needless. `next --anyway` takes it. Past six pending pairs, that chance is an estimate.
- A declaration can't be taken back. It belongs to a reader, and an account gets only one reader,
  apart from the editor's, which may have more for people who have no account.
- Where a command needs `--as`, leaving it out is the first reason for a refusal. A `next --wait` that
  was started without it is refused as soon as a second reader joins from its account.
- Two readers' names have to differ by more than case, spaces at the ends or how an accent was typed.
- A reader may strike their own verdict. The editor may strike another's only if it's on a circle. If
  she's connected to a story of its tangle, the circle waits for its readers, however long that takes.
  The refusal names the lowest such story, unless she's connected to one of the verdict's own.
- Only the editor adds, withdraws and reinstates stories. Adding one may unsettle the shortlist.
- A revised manuscript is a new story, even with the same title. Its connections have to be declared
  again, and both versions may take a place unless the editor withdraws the old one.
- A manuscript with the same bytes as an earlier one isn't added, even if that one was withdrawn.
- An `add` that's refused copies nothing. One that's cut short, by a crash or a failing disk, may leave
  copies in stories/, and a later `add` removes those whose numbers it may need.
- A withdrawn story's manuscript stays in the folder. If it's reinstated, its verdicts count again.
- `next` and `stories` show no standings, but any reader may run `shortlist`.
