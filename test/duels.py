#!/usr/bin/env python3
"""Plays whole duels against the built program through pipes, knowing only what it prints.

Each board, prediction, trace, chain and result is compared with a model of README.md's rules.
"""
import collections
import os
import re
import subprocess

LISTED_CARD = r"([ABC])\d+  (score|shrink \d|call [ABC])"
MOVE = r"\w+ plays (.*?) at ([ABC])(\d+)(?:, then |\n)([ABC])[ (](\d)"
OTHER = {"human": "computer", "computer": "human"}
FORFEITS = {
    "human": "The computer forfeits, so you win the round!",
    "computer": "You forfeit, so the computer wins the round.",
}


class Toppled(Exception):
    pass


Run = collections.namedtuple("Run", "ending depth points report")


def model(program, routine, number):
    """Returns what a run comes to, with the report that should be printed for it."""
    depths, scores, lines = [], [], ["  step  stack"]

    def call(name, argument, chain):
        n, frame = argument, len(chain) + 1

        def step(effect, depth=frame):
            depths.append(depth)
            margin = f"{len(depths):6}  {'#' * depth:.<6}  {'| ' * len(chain)}"
            lines.append(f"{margin}{name}{line} {card}: {effect}")

        for line, card in enumerate(program[name], 1):
            if len(depths) == 30:
                reached = f"TOO LONG! The run reached depth {max(depths)}"
                raise Toppled("run too long", f"{reached}, and isn't done after 30 steps.")
            if card == "score":
                scores.append(1)
                step("+1")
            elif card.startswith("shrink"):
                n -= int(card[-1])
                step(f"n = {n}")
            elif n == 0:
                step("skipped, as n = 0")
            else:
                callee = f"{card[-1]}({n})"
                link = f"  frame {frame}: {name}({argument}) calls {callee} at {name}{line}"
                if frame == 6:
                    step(f"no room for {callee}")
                    heading = "STACK OVERFLOW! This is the chain of calls:"
                    last = f"  frame 7: {callee} doesn't fit"
                    raise Toppled("overflow", heading, *chain, link, last)
                step(f"enters {callee}", frame + 1)
                call(card[-1], n, chain + [link])

    try:
        call(routine, number, [])
    except Toppled as toppled:
        ending, *last_lines = toppled.args
        return Run(ending, max(depths), 0, "\n".join(lines + last_lines))
    depth = max(depths, default=1)
    points = depth + len(scores)
    noun = "point" if points == 1 else "points"
    lines.append(f"Returned: depth {depth} + {len(scores)} scored = {points} {noun}.")
    return Run("return", depth, points, "\n".join(lines))


def with_card(program, card, routine, line):
    cards = program[routine]
    return {**program, routine: cards[: line - 1] + [card] + cards[line - 1 :]}


def listed_program(board):
    listed = re.findall(LISTED_CARD, board)
    return {name: [card for where, card in listed if where == name] for name in "ABC"}


def held_cards(board):
    return re.search(r"Your cards: +(.*)", board)[1].split(", ")


def greedy_move(board):
    """Returns the two lines of the move that scores most, with no thought for traps."""
    program = listed_program(board)
    numbers = re.search(r"Your numbers: ([\d ]+)", board)[1].split()
    return max(
        (
            model(with_card(program, card, target, line), routine, int(number)).points,
            f"{card} at {target}{line}\n{routine} {number}\n",
        )
        for card in held_cards(board)
        for target in "ABC"
        for line in range(1, len(program[target]) + 2)
        for routine in "ABC"
        for number in numbers
    )[1]


def play(seed):
    """Returns all that a duel printed, with the human's insertions where they were typed."""
    command = [os.environ["PROGRAM"], "--seed", str(seed)]
    game = subprocess.Popen(command, stdin=subprocess.PIPE, stdout=subprocess.PIPE, text=True)
    transcript = ""
    for line in game.stdout:
        transcript += line
        if line.startswith("Insert which card"):
            answer = greedy_move(transcript.rpartition("--- Your turn")[2])
            transcript += f"The human plays {answer}"
        elif line.startswith("Press Enter"):
            answer = "\n"
        else:
            continue
        game.stdin.write(answer)
        game.stdin.flush()
    assert game.wait() == 0
    return transcript


def check_board(board, program, totals, played):
    """Checks what the human saw before a turn, and returns the numbers that it calls unseen."""
    assert listed_program(board) == program, board
    assert f"Points: {score_line(totals)}\n" in board, board
    own, unseen = re.search(r"Your numbers: ([\d ]+) \(.* one of ([\d ]+)\)", board).groups()
    assert sorted(own.split() + unseen.split() + played) == list("123456789"), board
    assert re.search(r"For example: (.*) at C3\n", board)[1] in held_cards(board), board
    return unseen.split()


def check_post_mortem(text, program, unseen, played):
    """Checks the depths that follow a topple, and the numbers that the computer reveals."""
    for routine in "ABC":
        runs = [model(program, routine, number) for number in range(1, 10)]
        cells = [{"overflow": "over", "run too long": "long"}.get(r.ending, r.depth) for r in runs]
        assert f"\n  {routine}" + "".join(f"{cell:>6}" for cell in cells) + "\n" in text, text
    held = re.search(r"The computer (?:still held ([\d ]+)|had no numbers left)\.", text)[1] or ""
    left = set(unseen) - set(played)
    assert set(held.split()) < left and len(held.split()) == len(left) - 1, text


def score_line(totals):
    return f"you {totals['human']}, computer {totals['computer']}"


def check_round(text, first):
    """Checks each turn and the result. Returns how the round's last run ended, and who won."""
    program = {"A": ["shrink 1", "call B"], "B": ["shrink 1", "call C"], "C": ["shrink 1", "score"]}
    totals, played, player, ending = collections.Counter(), [], first, "return"
    pieces = re.split(r"The (?=\w+ plays )", text)
    for before, turn in zip(pieces, pieces[1:]):
        assert ending == "return" and turn.startswith(player), text
        if player == "human":
            unseen = check_board(before.rpartition("--- Your turn")[2], program, totals, played)
        card, target, line, routine, number = re.match(MOVE, turn).groups()
        assert number not in played, text
        played.append(number)
        program = with_card(program, card, target, int(line))
        ending, depth, points, report = model(program, routine, int(number))
        said = f"{routine}({number}) will reach depth {depth} and {ending}."
        assert f"\nThe computer predicts that {said}\n{report}\n" in turn, turn
        assert turn.count("predicts") == 1 and turn.count("#") == report.count("#"), turn
        assert len(re.findall(r"frame \d:", turn)) == (7 if ending == "overflow" else 0), turn
        assert ("Returned: " in turn) == (ending == "return"), turn
        is_advised = "You had a way out" in turn or "You were trapped" in turn
        assert is_advised == (player == "human" and ending != "return"), turn
        totals[player] += points
        player = OTHER[player]

    if ending == "return":
        assert len(played) == 8 and "Depths for" not in text and "still held" not in text, text
        is_tie = totals["human"] == totals["computer"]
        winner = first if is_tie else max(totals, key=totals.get)
        who = "You win" if winner == "human" else "The computer wins"
        note = " (a tie goes to the first player)" if is_tie else ""
        result = f"Nobody toppled. {who} the round on points: {score_line(totals)}{note}."
    else:
        check_post_mortem(text, program, unseen, played)
        winner = player
        result = FORFEITS[winner]
    assert f"\n{result}\n" in text and len(re.findall(r"wins? the round", text)) == 1, text
    return ending, winner


def check_duel(transcript):
    """Checks each round and the duel's result. Returns the rounds' endings, and the champion."""
    wins, endings = collections.Counter(), []
    for index, text in enumerate(transcript.split("===== Round")[1:]):
        assert 2 not in wins.values(), transcript
        assert text.startswith(f" {index + 1} (rounds won: {score_line(wins)}) =====\n"), text
        ending, winner = check_round(text, "computer" if index == 1 else "human")
        endings.append(ending)
        wins[winner] += 1

    headline = "You win the duel!" if winner == "human" else "The computer wins the duel."
    assert wins[winner] == 2, transcript
    assert transcript.endswith(f"\n{headline} Rounds won: {score_line(wins)}.\n"), transcript
    return endings, winner


if __name__ == "__main__":
    endings, champions = collections.Counter(), collections.Counter()
    for seed in range(60):
        duel_endings, champion = check_duel(play(seed))
        endings.update(duel_endings)
        champions[champion] += 1

    print(dict(endings), dict(champions))
    assert len(endings) == 3 and len(champions) == 2, "these duels should show every way to end"
