# Two Stories at a Time

`twostories` picks a magazine's shortlist by asking readers which of two stories is stronger. Each
reader claims a pair from a shared folder on one Linux machine, and there's no server. It deals the
question that other readers' answers are least likely to settle, and favors stories that the reader
already knows. In a simulation, six readers who agree pick 10 of 200 in about 305 comparisons, and
read each story 1.4 times between them.

## Try it

`stet build` writes tmp/main. Put that on your PATH as `twostories`, and in an empty folder:

```sh
mkdir inbox
for title in Ash Birch Cedar; do echo "The $title stood alone." > inbox/$title.txt; done

twostories spring init --editor Eve --places 1
twostories spring add inbox/*
twostories spring join Ann

twostories spring --as Ann declare 3     # Ann knows Cedar's author
twostories spring --as Ann next          # so she gets 1 and 2
twostories spring --as Ann prefer 2 1
twostories spring --as Eve next          # Eve gets 2 and 3
twostories spring --as Eve prefer 3 2
twostories spring shortlist
twostories spring withdraw 2             # 1 "Ash" is back in contention.
```

Before the withdrawal, the shortlist is:

```text
The shortlist is settled: 1 story for 1 place
  3 "Cedar"

1 "Ash" is excluded:
  2 "Birch" over 1 "Ash" (verdict 1, Ann)

2 "Birch" is excluded:
  3 "Cedar" over 2 "Birch" (verdict 2, Eve)
```

`history STORY` shows what a story beat, what it lost to, and each verdict's number and reader. Anyone may
run it, on any story. After the withdrawal, `twostories spring history 1` prints:

```text
1 "Ash" has 0 wins and 0 losses.
  2 "Birch" over 1 "Ash" (verdict 1, Ann) [a story is withdrawn]
```

A line may be marked `[struck by NAME]`, `[a story is withdrawn]` or `[its reader is connected]`, whichever
applies first. Only unmarked lines are wins and losses, and those include verdicts that are on a circle
or were outvoted.

`add` copies each manuscript into the round's stories/ folder, under its number, and destroys nothing. If a
file there has a number that the batch would give out, the whole batch is refused until you move it. But
one that has the very name and bytes of the copy serves as that copy. So you can repeat an `add` that was
interrupted, or add files that you've numbered and put there yourself, if you name them in order of number.
A batch that has an empty file, such as a failed download, is refused before any of that.

`declare`, `strike`, `withdraw`, `reinstate` and `quorum` each say which exclusions they've changed, and
whether they've closed a circle. `prefer` says only the second.

`next --wait` sleeps until there's a useful pair, and `release` gives one back. `circles` shows the
editor any verdicts that contradict each other (it takes `--wait` too), and `strike` breaks a circle.
If the editor is connected to one of its stories, or to one on a circle that's tangled with it, the
circle is left to its readers, who can each strike their own verdict. If no reader may judge any pair
that's still needed, `shortlist` says so.

`--help` lists the rest. The exit code is 1 for a refusal, 2 for trouble with the command line or a
file, and 3 if there's no pair for you.

## Asking for second opinions

At first, one reader's verdict is enough to exclude a story. With `quorum 2`, a pair counts only once
two readers prefer the same story, and outnumber any who prefer the other. The editor can raise the
quorum at any time, up to the number of readers, but can't lower it. To carry on from above:

```sh
twostories spring reinstate 2
twostories spring join Bob
twostories spring quorum 2               # 1 "Ash" and 2 "Birch" are back in contention.
twostories spring --as Bob next          # 1 and 2, which has waited longest for another opinion
twostories spring --as Bob prefer 1 2    # That pair is undecided.
twostories spring --as Eve next
twostories spring --as Eve prefer 2 1    # That pair is decided for 2 "Birch".
twostories spring shortlist
```

```text
Still in contention: 2 stories for 1 place
  2 "Birch"
  3 "Cedar"

1 pair awaits another opinion.

1 "Ash" is excluded:
  2 "Birch" over 1 "Ash" (verdict 1, Ann; verdict 4, Eve; against: verdict 3, Bob)
```

This is what it costs six readers who agree to pick 10 of 200, in the simulation:

| Quorum | Comparisons | Readings of each story |
|-|-|-|
| 1 | about 305 | 1.4 |
| 2 | about 615 | 3.0 |
| 3 | about 950 | 4.2 |

Each disagreement costs at least one more comparison, by another reader. So have more readers than the
quorum: three can always decide a pair at a quorum of 2, and five at a quorum of 3, if none is connected
to it. With fewer, the round may be stuck until someone joins.

No command shows another reader's opinion until its pair is decided, though a reader may work one out
from what `prefer` says (see NOTES.md). They're all in round.json, which the group can read. So until
then `history` lists and counts an opinion only for its own reader, who needs `--as` to see it if her
account is shared. The same goes for a verdict that would be such an opinion once its stories were
reinstated, which she sees marked `[a story is withdrawn]`. Any other verdict is listed for everyone.

## Sharing the folder

Before `init`, give the folder to the readers' Unix group, with `mkdir` and `chgrp`. `init` opens it
to that group and closes it to others. Each reader joins once from their own account, and is known by
their user ID from then on. Readers who have no account may join from the editor's. Once one has,
`declare`, `next`, `prefer`, `release` and `strike` from that account need `--as NAME`, from the editor
too. That stops a slip, but someone on the editor's account can still pose as another reader on
purpose, or join under a new name that has no connections. Only separate accounts stop that.

The group is trusted: a member could edit round.json by hand. The folder has to be on a local disk,
since commands take turns by `flock` and wait by `inotify`.

## What's proved

A verdict is an *opinion* unless it's struck, one of its stories is withdrawn, or its reader has declared
a connection to either. With a quorum of 1, every opinion *counts*. Above that, only the winning opinions
of a decided pair do. Chains and circles are made only of verdicts that count, and each step of one is a
*link*. Two stories are *tangled* if a chain leads from each down to the other, so circles that share a
story make one tangle.

Three limits apply to all of these rules:
- They're about what a command works out. That it's handed the numbers that you typed, that the changed
  round is the one that's saved, and that its answer is printed rightly, are only tested.
- Apart from the rule that no file is destroyed, they're about round.json, and not the manuscripts.
- A reader is a name that has joined. One person on the editor's account can be several readers, and so a
  whole quorum.

**Exclusions**
- A story that hasn't been withdrawn is left out if, and only if, enough different stories to fill
  the shortlist stand above it, each by a chain in which no verdict lies on a circle.
- The verdicts that are given as an exclusion's reasons form such chains, with one link for each place.
- Each of those links has a quorum of different readers for it, and more for it than against.
- Above a quorum of 1, a story that only one reader has ever judged the weaker isn't excluded.
- If any story is excluded, enough are left to fill the shortlist.
- If the verdicts that count all agree with one ranking, no story in its top places is excluded.
- `circles` finds every link that lies on a circle, and finds nothing if there's no circle. That each
  circle it lists is a closed loop is only tested.
- A link is printed, for an exclusion or a circle, only if its verdict counts.

**A story's history**
- The verdicts that are picked for it are just those that were given on the story, once each and in order
  of number, apart from other readers' hidden ones. Each is rightly classed as a win, a loss or the first
  mark that applies. Adding up the heading is only tested.
- A verdict is *hidden* if it's an opinion on an undecided pair, or would be once its stories were
  reinstated. It's picked only for a caller on its reader's account, who has given that reader's name if
  the account is shared. That she does then get it is only tested.
- A verdict that was hidden before a `withdraw` is still hidden after it.
- `history` never saves the round. Once it has read the round, it refuses only an unknown number.

**Whatever any command saves,** compared with the round that it read
- A pair is dealt only if both stories are in contention and no chain joins them. Its answer may
  become known while the reader has it.
- Nobody is dealt a pair on which they already have an opinion.
- No two readers come to hold the same pair at once, unless the earlier hold has lapsed. Setting the
  clock back (to any time since 1970) doesn't revive that hold.
- Nobody holds a story, or gives or strikes a verdict on it, while it's withdrawn or after they've
  declared a connection to it.
- A verdict is struck only by its own reader, or by the editor while it lies on a circle and they've
  declared no connection to any story of its tangle. They can still sway such a story's fate from
  outside its tangle, or by striking while it's withdrawn (see NOTES.md).
- On a shared account, nothing is dealt, judged, struck or declared in a reader's name unless the
  command gave that name.
- No declaration, verdict, reader or story is dropped or altered, except that a verdict may be struck,
  for good, and a story withdrawn or reinstated. The quorum is never lowered.

`init` is outside these rules: it saves only after it finds the folder free, and that check is only
tested.

**Commands**
- No command removes, renames, replaces or writes to a file that's already there, apart from round.json
  and the hidden drafts that a save makes for itself. Whose mode and group it changes is only tested.
- A caller is only ever taken for a reader of their own Unix account. That `init` and `join` record the
  right account is only tested. Readers who share the editor's account can give each other's names, and
  can run `add`, `withdraw`, `reinstate` and `quorum` as the editor without giving any.
- Only `add`, `withdraw` and `reinstate` change the stories, and they succeed only for the editor. The
  last two change just the story that's named.
- Only `quorum` changes the quorum, and only for the editor. It takes any number from the present quorum
  to the number of readers, and no other.
- When `next` succeeds, its caller has a pair. No other reader has gained a pair, or lost one whose hold
  hadn't lapsed.
- `prefer`, `declare`, `strike`, `release`, `withdraw` and `reinstate` make the change that was asked for.
  That they make no other, such as taking away someone else's pair, is proved only as far as the rules
  above forbid it.
- A reader can always declare a connection, and answer the pair that they hold. The editor can always
  strike a verdict on a circle, unless they're connected to a story of its tangle. On a shared account
  they have to give their name, and the disk may still fail.
- When `next` looks for a new pair, it finds the shortlist settled if, and only if, the stories that are
  still in contention fit in it.
- A change takes the folder's lock before it reads the round, and succeeds only after a durable save.
  That it keeps the lock in between is only tested.

## What's checked on every run

- The proofs about exclusions, circles, pairs and strikes use an ordering of the stories that a
  library finds. A proved check confirms it each time, and the command stops without saving if it's
  wrong. That the check accepts a right ordering is only tested.
- A saved round is refused if it has an impossible id, or if a reader holds a story that's withdrawn
  or that they're connected to.

## What's only tested

- That a reader gets a pair whenever a useful one is free, that it's the oldest to await an opinion or
  else has the least risk, and the reason that's given when there's none (against a slow model). So too
  that a reader is told when the pair they hold is no longer needed, and gets a lapsed one back only
  while it is.
- That `shortlist` calls a round stuck just when it is, which pair it names, and how many it says await
  an opinion (against the model). So too whose a message says that a circle is.
- That no other output shows an opinion on an undecided pair. The test reverses one, and compares
  what each command then says to another reader, with and without withdrawals.
- That the pair favors stories that the reader knows, and that readers who agree finish, with little
  effort.
- That `release` needs `--as` on a shared account, and which refusal is given when several apply.
- Reading the command line, who may join under which name, waiting, and all that's printed. The printed
  shortlist is read back and compared with the model. Every story's history is compared with it too,
  for each reader. So are the lines that say that a story is now excluded, or back in contention.
- Copying manuscripts, refusing an empty one, which files are in the way of a batch, and that one which
  serves as a copy is readable and durable.
- That a round reads back as it was saved, and that saved changes survive kills, power cuts and
  commands that run at once (in simulation, and with eight real processes). The files' modes are
  tested, but no test runs under a second real account.
