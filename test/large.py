#!/usr/bin/env python3
# Runs each command on rounds of 10,000 stories. Each scene has a folder and a round of its own, so
# any can be run alone, by its name:
#
#   stet build && PROGRAM=tmp/main test/large.py one_long_circle
import json, os, subprocess, sys, tempfile

PROGRAM = os.path.abspath(os.environ["PROGRAM"])
STORIES, PLACES = 10_000, 30
EVE, ANN = 0, 1


def run(*arguments):
    command = [PROGRAM, "spring", *map(str, arguments)]
    return subprocess.run(command, check=True, stdout=subprocess.PIPE, text=True, timeout=30).stdout


# Stories count from 1 here, as they do on the command line.
def prefers(reader, stronger, weaker):
    return {"reader": reader, "stronger": stronger - 1, "weaker": weaker - 1}


def connected(reader, story):
    return {"reader": reader, "story": story - 1}


# Each story from 1 to `last` is stronger than the next.
def chain(reader, last):
    return [prefers(reader, n, n + 1) for n in range(1, last)]


def circle(reader, last):
    return chain(reader, last) + [prefers(reader, last, 1)]


# Writes the round's file directly, since giving its verdicts one at a time would take minutes.
def write_round(readers=("Eve",), quorum=1, connections=(), verdicts=()):
    saved = {
        "places": PLACES,
        "lease": 72 * 3600,
        "quorum": quorum,
        "stories": [{"title": f"s{n}", "file": f"stories/{n}", "digest": str(n)} for n in range(1, STORIES + 1)],
        "readers": [{"name": name, "account": os.getuid()} for name in readers],
        "connections": connections,
        "holds": [],
        "verdicts": verdicts,
    }
    os.mkdir("spring")
    with open("spring/round.json", "w") as file:
        json.dump(saved, file)


scenes = {}


def scene(function):
    scenes[function.__name__] = function
    return function


# The editor has numbered and shelved every manuscript herself.
@scene
def shelved_by_hand():
    run("init", "--editor", "Eve", "--places", PLACES)
    os.mkdir("spring/stories")
    shelved = [f"spring/stories/{n}.txt" for n in range(1, STORIES + 1)]
    for path in shelved:
        with open(path, "w") as file:
            file.write(path)

    assert run("add", *shelved).count("Added") == STORIES


# One chain runs through every story but the last.
@scene
def nearly_finished():
    write_round(verdicts=chain(EVE, STORIES - 1))
    assert f"`prefer 1 {STORIES}`" in run("next")
    run("prefer", STORIES, 1)
    shortlist = run("shortlist")
    assert shortlist.startswith("The shortlist is settled")
    assert shortlist.count("(verdict") == (STORIES - PLACES) * PLACES
    assert run("why", 5000).count("(verdict") == PLACES
    assert run("history", 5000).startswith('5000 "s5000" has 1 win and 1 loss.\n')
    assert run("withdraw", 5000).count("back in contention") == PLACES
    assert run("reinstate", 5000).count("now excluded") == PLACES + 1
    assert run("strike", 7000).count("back in contention") == PLACES
    assert run("circles") == "There are no circles.\n"
    assert run("stories").count("\n") == STORIES
    assert run("declare", 3000).count("back in contention") == PLACES + 1


# One circle runs through every story, so nobody is excluded until the editor breaks it.
@scene
def one_long_circle():
    write_round(verdicts=circle(EVE, STORIES))
    assert run("circles").count("(verdict") == STORIES
    assert run("shortlist").startswith(f"Still in contention: {STORIES:,} stories")
    assert run("strike", STORIES).count("now excluded") == STORIES - PLACES


# A circle runs through every story but the last, and the only reader is connected to that one.
@scene
def stuck_beside_a_circle():
    write_round(connections=[connected(EVE, STORIES)], verdicts=circle(EVE, STORIES - 1))
    assert f'such as 1 "s1" and {STORIES} "s{STORIES}". A new reader could.' in run("shortlist")


# Every pair is needed, and the reader may judge just one story.
@scene
def stuck_from_the_start():
    write_round(connections=[connected(EVE, n) for n in range(2, STORIES + 1)])
    assert 'such as 1 "s1" and 2 "s2". A new reader could.' in run("shortlist")


# One reader has judged a knockout, and then the editor asks for second opinions.
@scene
def quorum_after_a_knockout():
    write_round(verdicts=[prefers(EVE, (n & (n - 1)) + 1, n + 1) for n in range(1, STORIES)])
    run("join", "Ann")
    assert run("quorum", 2) == "The quorum is 2.\n"
    assert f"\n{STORIES - 1:,} pairs await another opinion.\n" in run("shortlist")
    assert "`prefer 1 2`" in run("--as", "Ann", "next")
    assert run("--as", "Ann", "prefer", 1, 2).endswith('That pair is decided for 1 "s1".\n')
    run("--as", "Eve", "next", "--anyway")


# Every awaiting pair has the same story in it, so any story may come to stand above any other.
@scene
def one_story_in_every_pair():
    write_round(["Eve", "Ann"], quorum=2, verdicts=[prefers(EVE, 1, n) for n in range(2, STORIES + 1)])
    assert "`prefer 1 " not in run("--as", "Eve", "next", "--anyway")
    own_history = run("--as", "Eve", "history", 1)
    assert own_history.startswith(f'1 "s1" has {STORIES - 1:,} wins and 0 losses.\n')
    assert own_history.count("(verdict") == STORIES - 1
    assert run("--as", "Ann", "history", 1) == '1 "s1" has 0 wins and 0 losses.\n'
    run("withdraw", 1)
    assert run("--as", "Eve", "history", 1).count("[a story is withdrawn]") == STORIES - 1
    assert run("--as", "Ann", "history", 1) == '1 "s1" has 0 wins and 0 losses.\n'


# Both readers have judged the same chain through every story.
@scene
def two_readers_agree():
    write_round(["Eve", "Ann"], quorum=2, verdicts=chain(EVE, STORIES) + chain(ANN, STORIES))
    assert run("shortlist").count(", Eve; verdict") == (STORIES - PLACES) * PLACES
    assert run("--as", "Eve", "strike", 7000).count("back in contention") == PLACES


# The second reader has gone against every verdict of the first one's chain.
@scene
def two_readers_disagree():
    against = [prefers(ANN, n + 1, n) for n in range(1, STORIES)]
    write_round(["Eve", "Ann"], quorum=2, verdicts=chain(EVE, STORIES) + against)
    assert run("shortlist").count("\n") == STORIES + 1
    assert run("circles") == "There are no circles.\n"


home = os.getcwd()
for name in sys.argv[1:] or scenes:
    with tempfile.TemporaryDirectory(dir=home) as folder:
        os.chdir(folder)
        scenes[name]()
        os.chdir(home)
