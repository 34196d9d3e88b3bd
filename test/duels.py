#!/usr/bin/env python3
"""Plays whole duels against the built program through pipes, knowing only what it prints.

Every run's prediction, trace, points and chain is compared with a model of README.md's rules.
"""
import collections
import os
import re
import subprocess

LISTED_CARD = r"([ABC])\d+  (score|shrink \d|call [ABC])"


class Toppled(Exception):
    pass


def model(program, routine, number):
    """Returns a run's ending, its depth after each step, its points and any overflow's chain."""
    depths, scores = [], []

    def call(name, argument, chain):
        n = argument
        for line, card in enumerate(program[name], 1):
            if len(depths) == 30:
                raise Toppled("run too long", [])
            depths.append(len(chain) + 1)
            if card == "score":
                scores.append(1)
            elif card.startswith("shrink"):
                n -= int(card[-1])
            elif n != 0:
                longer = chain + [f"{name}({argument}) calls {card[-1]}({n}) at {name}{line}"]
                if len(longer) == 6:
                    raise Toppled("overflow", longer)
                depths[-1] += 1
                call(card[-1], n, longer)

    try:
        call(routine, number, [])
    except Toppled as toppled:
        return toppled.args[0], depths, 0, toppled.args[1]
    return "return", depths, max(depths) + len(scores), []


def with_card(program, card, routine, line):
    cards = program[routine]
    return {**program, routine: cards[: line - 1] + [card] + cards[line - 1 :]}


def greedy_move(board):
    """Returns the two lines of the move that scores most, with no thought for traps."""
    listed = re.findall(LISTED_CARD, board)
    program = {name: [card for where, card in listed if where == name] for name in "ABC"}
    cards = re.search(r"Your cards: +(.*)", board)[1].split(", ")
    numbers = re.search(r"Your numbers: ([\d ]+)", board)[1].split()
    return max(
        (
            model(with_card(program, card, target, line), routine, int(number))[2],
            f"{card} at {target}{line}\n{routine} {number}\n",
        )
        for card in cards
        for target in "ABC"
        for line in range(1, len(program[target]) + 2)
        for routine in "ABC"
        for number in numbers
    )[1]


def play(seed):
    """Returns all that a duel printed, with the human's insertions where they were typed."""
    command = [os.environ["PROGRAM"], "--seed", str(seed)]
    game = subprocess.Popen(command, stdin=subprocess.PIPE, stdout=subprocess.PIPE, text=True)
    transcript = ""
    for line in game.stdout:
        transcript += line
        if line.startswith("Insert which card"):
            answer = greedy_move(transcript.rpartition("--- Your turn")[2])
            transcript += f"The human plays {answer}"
        elif line.startswith("Press Enter"):
            answer = "\n"
        else:
            continue
        game.stdin.write(answer)
        game.stdin.flush()
    assert game.wait() == 0
    return transcript


def check_round(text):
    """Checks each turn and the winner, and returns how the round's last run ended."""
    program = {"A": ["shrink 1", "call B"], "B": ["shrink 1", "call C"], "C": ["shrink 1", "score"]}
    totals, ending = {}, "return"
    turns = re.split(r"The (?=\w+ plays )", text)[1:]
    for turn in turns:
        assert ending == "return", text
        player, card, target, line = re.match(r"(\w+) plays (.*?) at ([ABC])(\d+)", turn).groups()
        program = with_card(program, card, target, int(line))
        said = re.search(r"predicts that (.)\((\d)\) will reach depth (\d) and (.*)\.", turn)
        ending, depths, points, chain = model(program, said[1], int(said[2]))
        assert (int(said[3]), said[4]) == (max(depths), ending), turn
        assert [len(gauge) for gauge in re.findall(r"#+", turn)] == depths, turn
        assert re.findall(r"frame \d: (.* calls .*)", turn) == chain, turn
        assert (f" = {points} point" in turn) == (ending == "return"), turn
        totals[player] = totals.get(player, 0) + points

    if ending == "return":
        assert len(turns) == 8, text
        human_won = max(totals, key=totals.get) == "human"  # On a tie, max keeps the first.
    else:
        human_won = player == "computer"
    assert ("you win the round" in text.lower()) == human_won, text
    return ending


endings, champions = collections.Counter(), collections.Counter()
for seed in range(60):
    transcript = play(seed)
    endings.update(check_round(text) for text in transcript.split("===== Round")[1:])
    champions[re.search(r"(You|computer) wins? the duel[.!] Rounds won", transcript)[1]] += 1

print(dict(endings), dict(champions))
assert len(endings) == 3 and len(champions) == 2, "these duels should show every way to end"
