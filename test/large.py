#!/usr/bin/env python3
# Runs each command on a round of 10,000 stories that's nearly finished. It writes the verdicts
# straight into the round's file, since giving them one at a time would take minutes.
import json, os, subprocess

STORIES, PLACES = 10_000, 30


def run(*arguments):
    command = [os.environ["PROGRAM"], "spring", *map(str, arguments)]
    return subprocess.run(command, check=True, stdout=subprocess.PIPE, text=True, timeout=30).stdout


run("init", "--editor", "Eve", "--places", PLACES)
with open("spring/round.json") as file:
    saved = json.load(file)

# The editor has numbered and shelved every manuscript herself.
os.mkdir("spring/stories")
shelved = [f"spring/stories/{n}.txt" for n in range(1, STORIES + 1)]
for path in shelved:
    with open(path, "w") as file:
        file.write(path)

assert run("add", *shelved).count("Added") == STORIES

# One chain runs through every story but the last.
saved["stories"] = [{"title": f"s{n}", "file": f"stories/{n}", "digest": str(n)} for n in range(1, STORIES + 1)]
saved["verdicts"] = [{"reader": 0, "stronger": n, "weaker": n + 1} for n in range(STORIES - 2)]
with open("spring/round.json", "w") as file:
    json.dump(saved, file)

assert f"`prefer 1 {STORIES}`" in run("next")
run("prefer", STORIES, 1)
shortlist = run("shortlist")
assert shortlist.startswith("The shortlist is settled")
assert shortlist.count("(verdict") == (STORIES - PLACES) * PLACES
assert run("why", 5000).count("(verdict") == PLACES
assert run("history", 5000).startswith('5000 "s5000" has 1 win and 1 loss.\n')
assert run("withdraw", 5000).count("back in contention") == PLACES
assert run("reinstate", 5000).count("now excluded") == PLACES + 1
assert run("strike", 7000).count("back in contention") == PLACES
assert run("circles") == "There are no circles.\n"
assert run("stories").count("\n") == STORIES
assert run("declare", 3000).count("back in contention") == PLACES + 1

# One circle runs through every story, so nobody is excluded until the editor breaks it.
saved["verdicts"] = [{"reader": 0, "stronger": n, "weaker": (n + 1) % STORIES} for n in range(STORIES)]
with open("spring/round.json", "w") as file:
    json.dump(saved, file)

assert run("circles").count("(verdict") == STORIES
assert run("shortlist").startswith(f"Still in contention: {STORIES:,} stories")
assert run("strike", STORIES).count("now excluded") == STORIES - PLACES

# The last story is left out of that circle, and the only reader is connected to it.
saved["verdicts"] = [{"reader": 0, "stronger": n, "weaker": (n + 1) % (STORIES - 1)} for n in range(STORIES - 1)]
saved["connections"] = [{"reader": 0, "story": STORIES - 1}]
with open("spring/round.json", "w") as file:
    json.dump(saved, file)

assert f'such as 1 "s1" and {STORIES} "s{STORIES}". A new reader could.' in run("shortlist")

# Every pair is needed, and the reader may judge just one story.
saved["verdicts"] = []
saved["connections"] = [{"reader": 0, "story": n} for n in range(1, STORIES)]
with open("spring/round.json", "w") as file:
    json.dump(saved, file)

assert 'such as 1 "s1" and 2 "s2". A new reader could.' in run("shortlist")

# One reader has judged a knockout, and then the editor asks for second opinions.
saved["verdicts"] = [{"reader": 0, "stronger": n & (n - 1), "weaker": n} for n in range(1, STORIES)]
saved["connections"] = []
with open("spring/round.json", "w") as file:
    json.dump(saved, file)

run("join", "Ann")
assert run("quorum", 2) == "The quorum is 2.\n"
assert f"\n{STORIES - 1:,} pairs await another opinion.\n" in run("shortlist")
assert "`prefer 1 2`" in run("--as", "Ann", "next")
assert run("--as", "Ann", "prefer", 1, 2).endswith('That pair is decided for 1 "s1".\n')
run("--as", "Eve", "next", "--anyway")

# Every awaiting pair has the same story in it, so any story may come to stand above any other.
with open("spring/round.json") as file:
    saved = json.load(file)

saved["holds"] = []
saved["verdicts"] = [{"reader": 0, "stronger": 0, "weaker": n} for n in range(1, STORIES)]
with open("spring/round.json", "w") as file:
    json.dump(saved, file)

assert "`prefer 1 " not in run("--as", "Eve", "next", "--anyway")
own_history = run("--as", "Eve", "history", 1)
assert own_history.startswith(f'1 "s1" has {STORIES - 1:,} wins and 0 losses.\n')
assert own_history.count("(verdict") == STORIES - 1
assert run("--as", "Ann", "history", 1) == '1 "s1" has 0 wins and 0 losses.\n'
run("withdraw", 1)
assert run("--as", "Eve", "history", 1).count("[a story is withdrawn]") == STORIES - 1
assert run("--as", "Ann", "history", 1) == '1 "s1" has 0 wins and 0 losses.\n'

# Both readers have judged a chain through every story. They agree on it, and then they don't.
chain = [{"reader": 0, "stronger": n, "weaker": n + 1} for n in range(STORIES - 1)]
saved["verdicts"] = chain + [{**verdict, "reader": 1} for verdict in chain]
with open("spring/round.json", "w") as file:
    json.dump(saved, file)

assert run("shortlist").count(", Eve; verdict") == (STORIES - PLACES) * PLACES
assert run("--as", "Eve", "strike", 7000).count("back in contention") == PLACES

saved["verdicts"] = chain + [{"reader": 1, "stronger": n + 1, "weaker": n} for n in range(STORIES - 1)]
with open("spring/round.json", "w") as file:
    json.dump(saved, file)

assert run("shortlist").count("\n") == STORIES + 1
assert run("circles") == "There are no circles.\n"
