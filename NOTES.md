# Notes

## Rules that must always hold
1. No story is excluded unless enough others to fill the shortlist stand above it, each by a chain of
   verdicts that nothing contradicts.
2. Exclusions never leave too few stories to fill the shortlist.
3. Nobody judges a story that they've declared a connection to.
4. No exclusion rests on a story that has been withdrawn.
5. No two readers hold the same pair at once, and nobody is dealt a pair whose answer is known.
6. No verdict or declaration is lost once it's acknowledged, whatever crashes or runs at the same time.
7. An editor never overrules a reader within a tangle that has a story she has declared a connection to.
8. On a shared account, nothing is dealt, judged or declared in a reader's name unless the command gave
   that name.
9. Every link behind an exclusion has a quorum of different readers for it, and more for it than against.
10. Nobody is dealt a pair on which they already have an opinion.
11. While a pair is undecided, no command shows a reader which way another's opinion on it went.
12. Every line of a story's history is a verdict that was really given, with its own number and reader.
13. The counts in a history's heading agree with the lines below it.
14. `history` changes nothing in the round.
15. `add` never destroys or alters a manuscript, or any other file that someone put in the folder. A file
    that serves as a copy keeps its name, bytes and date, but `add` may change its mode and group, and
    those of stories/, so that the readers can read it.
16. Withdrawing a story shows no reader an opinion that was hidden from her.
17. A saved round that names a reader or story that doesn't exist is refused.

## Other rules
- The shortlist has no order, so two stories that are both sure of a place aren't compared.
- A round never closes, so a late answer, strike or declaration can unsettle a shortlist that has been
  announced.
- A verdict that lies on a circle supports no exclusion. Other verdicts on the same stories still do.
- Every verdict on a withdrawn story stops counting, so no chain runs through that story.
- A verdict that was given before its reader declared a connection stops counting. A strike that was
  made before a declaration stands, so an exclusion may rest on it.
- If some pair is needed, and no reader who has joined may judge any that is, the round stays
  unsettled. `shortlist` says so, and names the first such pair, by its lower number and then its
  higher.
- A reader holds one pair at a time, for 72 hours unless `init --lease` says otherwise. After that
  others may be dealt it, but a late answer is taken until its reader moves on. A pair that has gone
  to another reader stays theirs even if the clock is set back.
- A reader whose hold has lapsed gets the same pair again, whatever its risk, if it's free and needed.
- While a circle stands, a pair that its verdicts would make needless isn't dealt either.
- A pair is held back if, taking each pending answer as a coin toss, it has an even chance or more of
  being needless. `next --anyway` takes it. Past six pending pairs, that chance is an estimate.
- A declaration can't be taken back. It belongs to a reader, and an account gets only one reader,
  apart from the editor's, which may have more for people who have no account.
- Where a command needs `--as`, leaving it out is the first reason for a refusal. A `next --wait` that
  was started without it is refused as soon as a second reader joins from its account.
- Two readers' names have to differ by more than case, spaces at the ends or how an accent was typed.
- A reader may strike their own verdict. The editor may strike another's only if it's on a circle. If
  she's connected to a story of its tangle, the circle waits for its readers, however long that takes.
  The refusal names the lowest such story, unless she's connected to one of the verdict's own.
- The editor may break a circle that stands above a story she's connected to, since it's another
  tangle, even if that decides her story's fate.
- A withdrawn story doesn't count toward a tangle. A strike that the editor makes while her story is
  withdrawn stands if it's reinstated.
- A message says that a circle is left to its readers if all that it's about are. For a change, those
  are the circles that it closed. For `next`, they're all that stand.
- Only the editor adds, withdraws and reinstates stories. Adding one may unsettle the shortlist.
- A revised manuscript is a new story, even with the same title. Its connections have to be declared
  again, and both versions may take a place unless the editor withdraws the old one.
- A manuscript with the same bytes as an earlier one isn't added, even if that one was withdrawn.
- An `add` that's refused copies nothing. One that's cut short, by a crash or a failing disk, may leave
  copies in stories/. They serve if it's repeated, and may be in the way of another batch.
- `add` names the first file of its batch that's empty or can't be read. An empty one is refused even if the
  round already has an empty story, which is read like any other.
- Of the files that are in the way, `add` names the first by number and then by name. A link, a pipe or a
  folder is in the way like any file, and never serves as a copy. An extension is letters and digits after
  the last dot, so 3, 3.md and 03.md have the number 3, and 3.notes.txt and 3.md~ have none.
- A file that serves as a copy keeps its bytes and its date, but gets a copy's mode and the readers' group.
  A colleague's, which the editor can't change, serves only if the readers can already read it. If they
  can't get into stories/, that's opened to them too.
- If a manuscript changes between being numbered and being copied, `add` is cut short, and adds no story.
- A command that changes nothing, such as adding only duplicates, leaves round.json with the same bytes.
- A withdrawn story's manuscript stays in the folder. If it's reinstated, its verdicts count again.
- `next` and `stories` show no standings, but any reader may run `shortlist` or `history`.

### The quorum
It starts at 1, where none of the rules after the first applies.
- Only the editor sets it. It can't be lowered, or be more than the number of readers who have joined.
  She may raise it while she's connected to a story, even if that brings her story back into contention,
  or undoes a circle that was left to its readers.
- An opinion is a verdict that isn't struck, on stories that aren't withdrawn, by a reader who's connected
  to neither. A pair is decided for a story when a quorum of different readers prefer it, and they
  outnumber those who prefer the other. A strike, a declaration or a late answer can make or undo that.
- Only the winning opinions of a decided pair count. So disagreement over one pair is no circle, and the
  editor can't strike a losing opinion, or one on an undecided pair.
- A reader whose verdict is struck has no opinion on that pair, and may be dealt it again.
- A needed pair that has an opinion awaits another if some reader may judge it, whether or not it's held.
  `shortlist` counts those pairs. One that nobody may judge is passed over, and may leave the round stuck.
- After a reader's own lapsed pair, awaiting pairs are dealt first, whatever their risk, beginning with
  the one that has the oldest opinion. Each is one coin toss in the risk of others, even if it's also held.
- A reader who has an opinion on a needed pair is told that another reader's is needed, where they'd
  otherwise be told of their connections or a circle.
- `prefer` says whether its pair is decided, and for which story. A link is shown with all of its pair's
  opinions. "Recorded" and "Struck" lines show just the one verdict.
- `prefer` says that a pair is undecided even if its reader can work out another's opinion from that. She
  may still strike hers, and be dealt the pair again.
- `history` lists and counts an opinion on an undecided pair only for the reader who gave it, and gives
  nobody else a sign of it, not even the editor. On a shared account she has to name herself with `--as`.
  A caller who isn't known as a reader isn't refused, and sees what everyone may.
- A story is "still excluded, by other verdicts" if any winning opinion that was shown behind its
  exclusion has stopped counting, even if that pair is still decided.
