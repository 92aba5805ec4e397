# Notes

README.md defines the words that are used here.

## Rules that must always hold
1. No story is excluded unless enough others to fill the shortlist stand above it, each by a chain that has
   no verdict on a circle. Each of its links has a quorum of different readers for it, and more for it than
   against.
2. Exclusions never leave too few stories to fill the shortlist.
3. No exclusion rests on a story that has been withdrawn.
4. Nobody judges a story that they've declared a connection to, and the editor never overrules a reader
   within a tangle that has a story she has declared a connection to.
5. No two readers hold the same pair at once. Nobody is dealt a pair whose answer is known, or on which they
   already have an opinion.
6. No verdict or declaration is lost once it's acknowledged, whatever crashes or runs at the same time.
7. On a shared account, nothing is dealt, judged or declared in a reader's name unless the command gave
   that name.
8. While a pair is undecided, no command shows a reader which way another's opinion on it went, and
   withdrawing a story shows her no opinion that was hidden.
9. Every line of a story's history is a verdict that was really given, with its own number and reader, and
   the counts in its heading agree with those lines. `history` changes nothing in the round.
10. `add` never destroys or alters a manuscript, or any other file that someone put in the folder. A file
    that serves as a copy keeps its name, bytes and date, but `add` may change its mode and group, and
    those of stories/, so that the readers can read it.
11. A saved round that names a reader or story that doesn't exist is refused.

## Other rules

### The shortlist
- The shortlist has no order, so two stories that are both sure of a place aren't compared.
- A round never closes, so a new story, or a late answer, strike or declaration, can unsettle a shortlist
  that has been announced.
- When a round is stuck, `shortlist` names the first needed pair, by its lower number and then its higher.
- A story is "still excluded, by other verdicts" if any winning opinion that was shown behind its
  exclusion has stopped counting, even if that pair is still decided.

### Dealing pairs
- A reader holds one pair at a time, for 72 hours unless `init --lease` says otherwise. After that others
  may be dealt it, but a late answer is taken until its reader moves on. She gets the same pair again,
  whatever its risk, if it's free and needed.
- Above a quorum of 1, a needed pair that has an opinion *awaits* another if some reader may judge it,
  whether or not it's held. One that nobody may judge is passed over. After a reader's own lapsed pair,
  awaiting pairs are dealt first, whatever their risk, beginning with the one that has the oldest opinion.
- Any other pair is held back if it has an even chance or more of being needless, taking each pair that's
  held or awaiting as one coin toss. `next --anyway` takes it. Past six such pairs, that chance is an
  estimate.
- While a circle stands, a pair that its verdicts would make needless isn't dealt.
- A reader who gets no pair, and has an opinion on a needed one, is told that another reader's is needed,
  where she'd otherwise be told of her connections or a circle.
- `next` and `stories` show nothing of how the stories have fared.

### Readers
- A declaration belongs to a reader, and an account gets only one reader, apart from the editor's. Two
  readers' names have to differ by more than case, spaces at the ends or how an accent was typed.
- Where a command needs `--as`, leaving it out is the first reason for a refusal. A `next --wait` that
  was started without it is refused as soon as a second reader joins from its account.

### Circles and strikes
- The editor's connection bars her only from her story's own tangle. So she may break a circle that stands
  above that story, even if that decides its fate. A withdrawn story is in no tangle, and a strike stands,
  whatever is declared or reinstated later. A refusal names the lowest story of the tangle that she's
  connected to, unless she's connected to one of the verdict's own.
- A circle that's left to its readers waits for them, however long that takes. A message says that a circle
  is left to them if all that it's about are. For a change, those are the circles that it closed. For `next`,
  they're all that stand.
- Above a quorum of 1, disagreement over one pair is no circle, so the editor can't strike another's losing
  or hidden opinion. She may raise the quorum while she's connected to a story, even if that brings it back
  into contention, or undoes a circle that was left to its readers.

### Opinions above a quorum of 1
- A strike, a declaration or a late answer can decide a pair, or undo its decision. A reader whose verdict is
  struck may be dealt that pair again.
- `prefer` says whether its pair is decided, and for which story. A link is shown with all of its pair's
  opinions, and a "Recorded" or "Struck" line with just its own verdict.
- `history` gives nobody else a sign of a reader's hidden opinion, not even the editor. A caller who isn't
  known as a reader sees what everyone may.

### Adding stories
- A manuscript with the same bytes as an earlier one isn't added, even if that one was withdrawn. A revised
  one is a new story, even with the same title. Its connections have to be declared again, and both versions
  may take a place unless the editor withdraws the old one.
- An `add` that's refused copies nothing. It names the first file of its batch that's empty or can't be read,
  even if the round already has an empty story, or else the first that's in the way, by number and then by
  name.
- A file in stories/ has a number if its name is digits, apart from an extension, which is letters and digits
  after the last dot. So 3, 3.md and 03.md have the number 3, and 3.notes.txt and 3.md~ have none. A link, a
  pipe or a folder is in the way like any file, and never serves as a copy. A colleague's file, which the
  editor can't change, serves only if the readers can already read it.
- An `add` that's cut short, by a crash, a failing disk or a manuscript that changes before it's copied, adds
  no story. It may leave copies in stories/, which may be in the way of another batch.
- A command that changes nothing, such as adding only duplicates, leaves round.json with the same bytes.
