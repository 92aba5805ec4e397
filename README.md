# Two Stories at a Time

`twostories` helps a literary magazine pick its shortlist by asking readers which of two stories is
stronger. It deals each reader the pair that other readers' answers are least likely to settle, and it
favors stories that the reader already knows. A story is excluded once enough others stand above it to fill
the shortlist, and the shortlist shows the verdicts behind every exclusion.

One such selection is called a round. It lives in a folder that the readers share on one Linux machine, and
there's no server.

## Running a round

`stet build` writes the program to tmp/main. Put that on your PATH as `twostories`, and run these commands
in an empty folder. Eve, the editor, starts a round called spring, in which three stories compete for one
place. She and Ann then read a pair each. They share your account, so they say who they are with `--as`.

```sh
mkdir inbox
for title in Ash Birch Cedar; do echo "The $title stood alone." > inbox/$title.txt; done

twostories spring init --editor Eve --places 1
twostories spring add inbox/*
twostories spring join Ann

twostories spring --as Ann declare 3     # Ann knows the author of 3 "Cedar",
twostories spring --as Ann next          # so she is dealt 1 and 2.
twostories spring --as Ann prefer 2 1    # She finds 2 the stronger.
twostories spring --as Eve next          # Eve is dealt 2 and 3.
twostories spring --as Eve prefer 3 2
twostories spring shortlist
```

The last command prints this:

```text
The shortlist is settled: 1 story for 1 place
  3 "Cedar"

1 "Ash" is excluded:
  2 "Birch" over 1 "Ash" (verdict 1, Ann)

2 "Birch" is excluded:
  3 "Cedar" over 2 "Birch" (verdict 2, Eve)
```

If Birch's author now withdraws, Ash's exclusion has nothing left to rest on:

```sh
twostories spring withdraw 2
```

```text
2 "Birch" is withdrawn.
  1 "Ash" is back in contention.
```

### The commands

Each command follows the name of the round's folder, and `--help` lists all of the options.

| Command | What it does |
|-|-|
| `init` | It starts a round, with you as its editor. |
| `add FILE...` | The editor adds manuscripts, and each is titled by its file's name. |
| `join NAME` | You become a reader. |
| `declare STORY` | You declare a connection to a story, for good, and have no say on it. |
| `next` | You are dealt a pair, and hold it. With `--wait`, it sleeps until there's a useful one. |
| `prefer STRONGER WEAKER` | You give your verdict on the pair that you hold. |
| `release` | You give your pair back unanswered. |
| `stories`, `shortlist` | Anyone can list the stories, or see which are left and why the others are excluded. |
| `why STORY`, `history STORY` | Anyone can see why one story is excluded, or the verdicts on it. |
| `withdraw STORY`, `reinstate STORY` | The editor withdraws a story, or undoes that. |
| `circles` | Anyone can see the circles. With `--wait`, it sleeps until there is one. |
| `strike VERDICT` | You take back a verdict of your own, or the editor breaks a circle. |
| `quorum READERS` | The editor requires this many readers to agree on each pair. |

`declare`, `strike`, `withdraw`, `reinstate` and `quorum` each say which exclusions they've changed, and
whether they've closed a circle. `prefer` says only the second. If no reader may judge any pair that's
still needed, the round is stuck, and `shortlist` says so.

The exit code is 1 for a refusal, 2 for trouble with the command line or a file, and 3 if there's no pair
for you.

### Circles

Verdicts join up into *chains*, such as Cedar over Birch over Ash, and each step of a chain is a *link*. A
chain that comes back to where it began is a *circle*. A verdict that's on a circle supports no exclusion,
so the editor breaks the circle by striking one.

Two stories are *tangled* if a chain leads from each down to the other, so circles that share a story make
one *tangle*. If the editor is connected to any story of a circle's tangle, the circle is left to its
readers, who can each strike their own verdict.

### Sharing the folder

Before `init`, give the folder to the readers' Unix group, with `mkdir` and `chgrp`. `init` opens it
to that group and closes it to others. Each reader joins once from their own account, and is known by
their user ID from then on. Readers who have no account may join from the editor's. Once one has,
`declare`, `next`, `prefer`, `release` and `strike` from that account need `--as NAME`, from the editor
too. That stops a slip, but someone on the editor's account can still pose as another reader on
purpose, or join under a new name that has no connections. Only separate accounts stop that.

The group is trusted: a member could edit round.json by hand. The folder has to be on a local disk,
since commands take turns by `flock` and wait by `inotify`.

## Asking for second opinions

A verdict is an *opinion* unless it's struck, one of its stories is withdrawn, or its reader has declared
a connection to either. At first the quorum is 1, and every opinion *counts*, so one reader's word is enough
to exclude a story. With `quorum 2`, a pair is *decided* only once two readers prefer the same story, and
outnumber any who prefer the other. Then only the winning opinions of a decided pair count. Chains and
circles are made only of verdicts that count.

The editor can raise the quorum at any time, up to the number of readers, but can't lower it. This example
carries on from the one above:

```sh
twostories spring reinstate 2
twostories spring join Bob
twostories spring quorum 2               # 1 "Ash" and 2 "Birch" are back in contention.
twostories spring --as Bob next          # Bob is dealt 1 and 2, which has waited longest.
twostories spring --as Bob prefer 1 2    # That pair is undecided.
twostories spring --as Eve next
twostories spring --as Eve prefer 2 1    # That pair is decided for 2 "Birch".
twostories spring shortlist
```

```text
Still in contention: 2 stories for 1 place
  2 "Birch"
  3 "Cedar"

1 pair awaits another opinion.

1 "Ash" is excluded:
  2 "Birch" over 1 "Ash" (verdict 1, Ann; verdict 4, Eve; against: verdict 3, Bob)
```

### What it costs

In a simulation, this is what it costs six readers who agree to pick 10 stories of 200:

| Quorum | Comparisons | Readings of each story |
|-|-|-|
| 1 | about 305 | 1.4 |
| 2 | about 615 | 3.0 |
| 3 | about 950 | 4.2 |

The table assumes that the readers take turns. When each reader went on until she was given no pair, a
quorum of 2 was measured at 971 comparisons, against the table's 615.

Each disagreement costs at least one more comparison, by another reader. So have more readers than the
quorum: three can always decide a pair at a quorum of 2, and five at a quorum of 3, if none is connected
to it. With fewer, the round may be stuck until someone joins.

### Hidden opinions

An opinion is *hidden* while its pair is undecided, and so is a verdict that would be such an opinion once
its stories were reinstated. No command shows it to anyone but its own reader, who needs `--as` to see it in
`history` if her account is shared. But another reader may work it out from what `prefer` says, and every
verdict is in round.json, which the group can read.

## The fine points of `history` and `add`

`history STORY` shows what a story beat, what it lost to, and each verdict's number and reader. To carry on
from above:

```sh
twostories spring --as Bob strike 3
twostories spring history 1
```

The second command prints this:

```text
1 "Ash" has 0 wins and 2 losses.
  2 "Birch" over 1 "Ash" (verdict 1, Ann)
  1 "Ash" over 2 "Birch" (verdict 3, Bob) [struck by Bob]
  2 "Birch" over 1 "Ash" (verdict 4, Eve)
```

A line may be marked `[struck by NAME]`, `[a story is withdrawn]` or `[its reader is connected]`, whichever
applies first. Only unmarked lines are wins and losses, and those include verdicts that are on a circle
or were outvoted. A hidden verdict is listed and counted only for its own reader, and any other is listed
for everyone.

`add` copies each manuscript into the round's stories/ folder, under its number, and destroys nothing. If a
file there has a number that the batch would give out, the whole batch is refused until you move it. But
one that has the very name and bytes of the copy serves as that copy, and is opened to the readers. So you
can repeat an `add` that was interrupted, or add files that you've numbered and put there yourself, if you
name them in order of number. A batch that has an empty file, such as a failed download, is refused before
any of that.

## What's proved

An editor can rely on these rules, which the compiler proves:
- A story is excluded only when enough others to fill the shortlist stand above it, by verdicts that are on
  no circle. Exclusions never leave too few stories to fill it.
- No exclusion rests on a withdrawn story.
- Nobody judges a story after declaring a connection to it, and their earlier verdicts on it stop counting.
- No change to a round drops a verdict or a declaration, and no command destroys a manuscript.
- The editor strikes another reader's verdict only if it's on a circle, and never in a tangle that has a
  story she's connected to.

The lists below give each proved rule exactly. They're followed by the limits that apply to them all, and by
what's only checked or tested.

### Exclusions
- A story that hasn't been withdrawn is left out if, and only if, enough different stories to fill
  the shortlist stand above it, each by a chain in which no verdict lies on a circle.
- The verdicts that are given as an exclusion's reasons form such chains, with one link for each place.
- Each of those links has a quorum of different readers for it, and more for it than against.
- Above a quorum of 1, a story that only one reader has ever judged the weaker isn't excluded.
- If any story is excluded, enough are left to fill the shortlist.
- If the verdicts that count all agree with one ranking, no story in its top places is excluded.
- `circles` finds every link that lies on a circle, and finds nothing if there's no circle. That each
  circle it lists is a closed loop is only tested.
- A link is printed, for an exclusion or a circle, only if its verdict counts.

### A story's history
- The verdicts that are picked for it are just those that were given on the story, once each and in order
  of number, apart from other readers' hidden ones. Each is rightly classed as a win, a loss or the first
  mark that applies. Adding up the heading is only tested.
- A hidden verdict is picked only for a caller on its reader's account, who has given that reader's name
  if the account is shared. That she does then get it is only tested.
- A verdict that was hidden before a `withdraw` is still hidden after it.
- `history` never saves the round. Once it has read the round, it refuses only an unknown number.

### Whatever a command saves
These rules compare the round that a command saves with the one that it read.
- A pair is dealt only if both stories are in contention and no chain joins them. Its answer may
  become known while the reader has it.
- Nobody is dealt a pair on which they already have an opinion.
- No two readers come to hold the same pair at once, unless the earlier hold has lapsed. Setting the
  clock back (to any time since 1970) doesn't revive that hold.
- Nobody holds a story, or gives or strikes a verdict on it, while it's withdrawn or after they've
  declared a connection to it.
- A verdict is struck only by its own reader, or by the editor while it lies on a circle and they've
  declared no connection to any story of its tangle. They can still sway such a story's fate from
  outside its tangle, or by striking while it's withdrawn (see NOTES.md).
- On a shared account, nothing is dealt, judged, struck or declared in a reader's name unless the
  command gave that name.
- No declaration, verdict, reader or story is dropped or altered, except that a verdict may be struck,
  for good, and a story withdrawn or reinstated. The quorum is never lowered.

`init` is outside these rules: it saves only after it finds the folder free, and that check is only
tested.

### Commands
- No command removes, renames, replaces or writes to a file that's already there, apart from round.json
  and the temporary drafts that a save makes for itself. Whose mode and group it changes is only tested.
- A caller is only ever taken for a reader of their own Unix account. That `init` and `join` record the
  right account is only tested. Readers who share the editor's account can give each other's names, and
  can run `add`, `withdraw`, `reinstate` and `quorum` as the editor without giving any.
- Only `add`, `withdraw` and `reinstate` change the stories, and they succeed only for the editor. The
  last two change just the story that's named.
- Only `quorum` changes the quorum, and only for the editor. It takes any number from the present quorum
  to the number of readers, and no other.
- When `next` succeeds, its caller has a pair. No other reader has gained a pair, or lost one whose hold
  hadn't lapsed.
- `prefer`, `declare`, `strike`, `release`, `withdraw` and `reinstate` make the change that was asked for.
  That they make no other, such as taking away someone else's pair, is proved only as far as the rules
  above forbid it.
- A reader can always declare a connection, and answer the pair that they hold. The editor can always
  strike a verdict on a circle, unless they're connected to a story of its tangle. On a shared account
  they have to give their name, and the disk may still fail.
- When `next` looks for a new pair, it finds the shortlist settled if, and only if, the stories that are
  still in contention fit in it.
- A change takes the folder's lock before it reads the round, and succeeds only after a durable save.
  That it keeps the lock in between is only tested.

### The limits of these proofs
- They're about what a command works out. That it's handed the numbers that you typed, that the changed
  round is the one that's saved, and that its answer is printed rightly, are only tested.
- Apart from the rule that no file is destroyed, they're about round.json, and not the manuscripts.
- A reader is a name that has joined. One person on the editor's account can be several readers, and so a
  whole quorum.

## What's checked on every run

- The proofs about exclusions, circles, pairs and strikes use an ordering of the stories that a
  library finds. A proved check confirms it each time, and the command stops without saving if it's
  wrong. That the check accepts a right ordering is only tested.
- A saved round is refused if it has an impossible id, or if a reader holds a story that's withdrawn
  or that they're connected to.

## What's only tested

- A reader gets a pair whenever a useful one is free. It's the oldest to await an opinion, or else has the
  least risk of being needless, and the true reason is given when there's none. A reader is told when the
  pair they hold is no longer needed, and gets a lapsed one back only while it is. All of this is compared
  with a slow model.
- `shortlist` calls a round stuck just when it is, names the right pair, and counts the pairs that await an
  opinion. A message says rightly whose a circle is. These are compared with the model too.
- The commands besides `history` show no hidden opinion either. The test reverses one, and compares what
  each command then says to another reader, with and without withdrawals.
- The pair favors stories that the reader knows, and readers who agree finish with little effort.
- `release` needs `--as` on a shared account, and the right refusal is given when several apply.
- Tests alone cover reading the command line, who may join under which name, waiting, and all that's
  printed. The printed shortlist is read back and compared with the model. So is every story's history, for
  each reader, and so are the lines that say that a story is now excluded, or back in contention.
- `add` copies the manuscripts, refuses an empty one, and finds the files that are in the way of a batch. A
  file that serves as a copy is readable and durable.
- A round reads back as it was saved, and saved changes survive kills, power cuts and commands that run at
  once. That's tried in simulation, and with eight real processes. The files' modes are tested, but no test
  runs under a second real account.

## Working on the program

`stet test --scripts` runs the tests, and `stet prove` proves the claims. NOTES.md has the rules that must
always hold, and the smaller ones that this page leaves out.

- src/main.stet reads the command line, src/callers.stet works out who is calling, and src/commands.stet
  does what they asked. src/reports.stet puts the answers into words.
- src/round.stet is all that's saved. src/office.stet locks it, saves it and waits for it to change, and
  src/manuscripts.stet keeps the copies.
- src/tally.stet says which verdicts count, src/preferences.stet and its parts say what they add up to, and
  src/pairing.stet chooses the next pair.
- src/terms.stet defines the words that the claims use, and src/model.tests is a slow model for the tests.
  Each is kept apart from the code that it checks, so that one slip can't change both.
- The tests in src/scenes/ run the whole program on a simulated machine, with one subject to a file. The
  scripts in test/ run the built program on a real one.
