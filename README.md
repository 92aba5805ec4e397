# Two Stories at a Time

`twostories` picks a magazine's shortlist by asking readers which of two stories is stronger. Each
reader claims a pair from a shared folder on one Linux machine, and there's no server. It deals the
question that other readers' answers are least likely to settle, and favors stories that the reader
already knows. In a simulation, six readers who agree pick 10 of 200 in about 305 comparisons, and
read each story 1.4 times between them.

## Try it

`stet build` writes tmp/main. Put that on your PATH as `twostories`, and in an empty folder:

```sh
mkdir inbox
for title in Ash Birch Cedar; do echo "The $title stood alone." > inbox/$title.txt; done

twostories spring init --editor Eve --places 1
twostories spring add inbox/*
twostories spring join Ann

twostories spring --as Ann declare 3     # Ann knows Cedar's author
twostories spring --as Ann next          # so she gets 1 and 2
twostories spring --as Ann prefer 2 1
twostories spring next                   # Eve gets 2 and 3
twostories spring prefer 3 2
twostories spring shortlist
twostories spring withdraw 2             # 1 "Ash" is back in contention.
```

Before the withdrawal, the shortlist is:

```text
The shortlist is settled: 1 story for 1 place
  3 "Cedar"

1 "Ash" is excluded:
  2 "Birch" over 1 "Ash" (verdict 1, Ann)

2 "Birch" is excluded:
  3 "Cedar" over 2 "Birch" (verdict 2, Eve)
```

`next --wait` sleeps until there's a useful pair, and `release` gives one back. `circles` shows the
editor any verdicts that contradict each other (it takes `--wait` too), and `strike` breaks a circle.
`--help` lists the rest. The exit code is 1 for a refusal, 2 for trouble with the command line or a
file, and 3 if there's no pair for you.

## Sharing the folder

Before `init`, give the folder to the readers' Unix group, with `mkdir` and `chgrp`. `init` opens it
to that group and closes it to others. Each reader joins once from their own account, and is known by
their user ID from then on. `--as` is only needed for readers who share the editor's account.

The group is trusted: a member could edit round.json by hand. The folder has to be on a local disk,
since commands take turns by `flock` and wait by `inotify`.

## What's proved

- A story that hasn't been withdrawn is left out only if enough different stories to fill the
  shortlist stand above it, each by a chain in which no verdict lies on a circle.
- None of those chains has a withdrawn story, a struck verdict, or a verdict by a reader who has
  declared a connection to either of its stories.
- If any story is excluded, enough are left to fill the shortlist.
- No reader holds a story, or gives or strikes a verdict on it, after declaring a connection to it.
- Once a reader is given a pair, no other reader has a running claim on it.
- No change to a round drops a declaration or a verdict, or alters a verdict except by striking it.

The proofs about exclusions use an ordering of the stories that a library finds, and that's **checked
on every run**. A saved round is checked for impossible ids and claims as it's read.

## What's only tested

- That a story *is* excluded once it should be, and that every circle is found (against a slow model).
- The choice of pairs, and that readers who agree end with the strongest stories.
- Which reader the caller is, who may do what, and all that's printed, including the chains.
- That saved changes survive kills, power cuts and commands that run at once (in simulation, and with
  eight real processes). The files' modes are tested, but no test runs under a second real account.
