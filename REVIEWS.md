# Reviews

## 2027-01-09, of 0a9573f

### Bugs, worst first

**1. `add` deletes the manuscripts that it was asked to add,** if they're in the round's stories/ folder
and are named by number.

```sh
twostories spring init --editor Eve --places 1
mkdir spring/stories
for n in 1 2 3; do echo "Story $n" > spring/stories/$n.txt; done    # numbered, for blind reading
twostories spring add spring/stories/*
```

- Right answer: add the three stories, or refuse and leave the files alone. A command mustn't destroy its
  own input, and these may be the only copies. NOTES.md lets `add` remove copies that a cut-short `add` left,
  but not the files that it's given.
- What it did: deleted all three, added none, and exited with 2 and
  `spring/stories/1.txt: no such file or folder`. Nothing says that it deleted them.
- It does the same to an editor who is recovering a round. Add two stories, back up round.json, add two
  more, restore the backup, and run `add spring/stories/*`. That deletes 3.txt and 4.txt, and adds nothing.
  It also happens when the file is named through a link from outside the folder.

**2. `history` panics on a saved round that names an impossible reader as a verdict's striker.** This is
minor, since it takes a damaged or hand-edited file.

- Input: give a verdict on story 1 and strike it. In round.json, change `"struck_by":0` to `"struck_by":7`,
  in a round with two readers. Run `history 1`.
- Right answer: exit 2 with `the round's file is damaged`, as for any other id. README.md promises that a
  saved round is refused if it has an impossible id.
- What it did: `stopped: Index at src/reports.stet:145`, with exit 101. `shortlist` accepts the same file,
  and `join` saves it again.

### For the owner to decide

Each of these was tried. All but the last are gaps that README.md or NOTES.md names.

- **An `add` may silently delete a file that isn't a leftover.** With two stories in the round, and the
  editor's notes in stories/3.md, adding Ash.txt a second time adds nothing, exits with 0 and deletes the notes.
- **A withdrawal shows hidden opinions to everyone.** At quorum 2, Ann prefers 2 to 1. After `withdraw 1`,
  Bob's `history 1` shows her verdict, and after `reinstate 1` he's dealt that pair. The editor can use this
  to look at any undecided pair. It's an open question in NOTES.md.
- **A second reader can find out the first one's opinion, and then match it.** Bob answers, is told that the
  pair is undecided, strikes his verdict, is dealt the pair again and answers the other way. That decides it.
- **The editor can get round her own connection.** Eve is connected to story 1, and is refused a strike in
  its tangle. If another circle of that tangle survives `withdraw 1`, she can strike on it, and the strike
  stands after `reinstate 1`.
- **Anyone on the editor's account can be a whole quorum.** Eve, connected to story 1, joins as X and as Y,
  and excludes its rival at quorum 2. The shortlist shows two readers.
- **A revised manuscript sheds its connections without a word.** Ann has declared 1 "Ash". The editor adds a
  revised Ash.txt, and Ann is dealt 3 "Ash". Neither `add` nor `next` warns of it.
- **`declare` can unsettle an announced shortlist without a word.** `withdraw` and `strike` say which stories
  are back in contention, but `declare` doesn't.
- **A lost copy can't be put back by `add`.** If stories/1.txt is deleted, adding the original says that it
  "is here already" and copies nothing, and `next` goes on printing the missing path.

### What was tried, and found right

- 600 random rounds (157,000 commands) against a separately written model, with quorums, lapsed holds,
  declarations, withdrawals and strikes. It compared the contenders, stuck rounds, whether there's a circle,
  the pairs that were dealt, hidden opinions, and each history's verdicts and counts.
- 600 joins, four at a time, with a kill sent to one of each four. Nothing that was acknowledged was lost.
- A round.json that's cut short or is a link, a pipe as a manuscript, and a full standard output.
- `next --wait` through a link, with one round inside another, and with its folder moved or removed. If the
  link is pointed at another round meanwhile, the waiter isn't woken by that round's changes.
- Odd titles and names, extreme numbers and leases, and a caller whose account is no reader's. That was done
  by editing the saved accounts: nothing ran under a second real account.
- Whole rounds of up to 3,000 stories, played by one reader and then raised to quorum 2. `next` took under
  a second, or 4 s with 200 places. It took 136 s on a made-up round of 10,000 stories, 1,000 places and
  40,000 undecided opinions of the caller's, which no magazine is likely to have.

## 2027-01-09, a second review, of 3b06152

**No new bug was found.** The code hasn't changed since the review above, so its two bugs are still open.

### For the owner to decide

Each of these was tried, and none is in the list above. Those that could hurt most come first.

- **A change that waits while the folder is swapped for a copy goes to the old folder, without a word.** Run
  `flock spring sh -c 'cp -a spring new; sleep 1; mv spring old; ln -s new spring'`, and `declare 1` meanwhile.
  That succeeds, but only old/ has the declaration, and `next` in spring deals her story 1. A verdict goes the
  same way. It isn't counted as a breach of rule 6, since it takes someone swapping the folder, and README.md
  doesn't say that a round can be moved under its lock.
- **A connected reader can undo her friend's exclusion.** With 2 places, Ann declares 1, Eve prefers 2 to 1,
  and Ann prefers 3 to 2, which excludes 1. Ann strikes her verdict, is told that 1 is back in contention, is
  dealt the same pair, and answers the other way. README.md says only that the editor can sway such a story.
- **A late answer can unsettle an announced shortlist, and the editor can't see it coming.** No command lists
  who holds a pair, and a lapsed hold can be answered at any time. At quorum 2, two late answers took a settled
  round to a stuck one. `prefer` said "That pair is undecided", but not that a story was back in contention.
- **A reader can't pass on a pair.** After `release`, `next` deals her the same one, until the round changes. If
  she can't open one of its manuscripts, she has to wait, or declare a connection that she can't take back.
- **At quorum 2, reading in long sittings takes about 60% more comparisons than README.md's table says.** Six
  readers who agree took 935 and 980 to pick 10 of 200, when each in turn read until she was given no pair. The
  table says about 615. With sittings of 20 pairs they took 612 and 644.
- **An editor who doesn't read keeps a round from being called stuck.** At quorum 2, Ann and Bob disagree on
  the last pair. `shortlist` says "1 pair awaits another opinion", and not that only Eve can give it.
- **A circle that's left to its readers makes `circles --wait` return at once,** so while it stands the editor
  can't wait for one that she may break.
- **A stopped command holds up every change.** With an `add` suspended, as by Ctrl-Z, `join` waits and says nothing.
- **An empty file is taken as a manuscript.** Of two failed downloads, Yew.docx is added, and Oak.pdf "is here
  already, as 1 "Yew"", with exit 0.
- **`next --wait` doesn't wait for the first stories.** Before any `add`, it says that the shortlist is settled.

### What was tried, and found right

- What's printed, in 600 random rounds (88,000 commands) against a new model, with lapsed holds written into
  round.json to make many circles. It checked each exclusion's tree, each link's readers, that each circle is a
  closed loop under the right heading, and what `withdraw`, `reinstate`, `strike` and `quorum` say has changed.
  Two wordings are loose: `prefer` says that it "closes a circle" when it only adds to a link of one, and
  "`strike VERDICT` breaks a circle" may take several strikes if a link has a verdict to spare.
- 1,955 runs of `add`, `prefer`, `declare` and `withdraw`, each with an error or a kill at one system call. The
  round was always the old one or the new, with its manuscripts whole, and repeating the command finished it.
- Up to 41 real processes using `next --wait`, as readers who disagree and have connections, on up to 1,000
  stories and at quorums 1 to 3. Every round settled, no verdict was lost, and no `prefer` took over about 3 s.
- Each field of a saved round set to 13 odd values. Only the known `struck_by` panic turned up.
- A batch of 2,495 files with only 64 descriptors, whose names had some 130,000 different characters and every
  invalid byte. A manuscript of 2.5 GB, which takes that much memory to add.
- `next --wait` in oddly named folders, such as stories/stories, `./-x` and one that isn't UTF-8. Readers and
  folders named like commands, and a closed standard output.
- Again, nothing ran under a second real account.
