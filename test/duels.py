#!/usr/bin/env python3
"""Plays whole duels against the built program through pipes, knowing only what it prints.

Each board, prediction, trace, chain and result is compared with a model of README.md's rules.
"""
import collections
import os
import re
import subprocess

import model
from model import OTHER, Move, score_line

LISTED_CARD = r"([ABC])\d+  (score|shrink \d|call [ABC])"
MOVE = r"\w+ plays (.*?) at ([ABC])(\d+)(?:, then |\n)([ABC])[ (](\d)"


def listed_program(board):
    listed = re.findall(LISTED_CARD, board)
    return {name: [card for where, card in listed if where == name] for name in "ABC"}


def held_cards(board):
    return re.search(r"Your cards: +(.*)", board)[1].split(", ")


def greedy_lines(board):
    """Returns the two lines of the move that scores most, with no thought for traps."""
    numbers = [int(n) for n in re.search(r"Your numbers: ([\d ]+)", board)[1].split()]
    move = model.greedy_move(listed_program(board), held_cards(board), numbers)
    return f"{move.insertion()}\n{move.routine} {move.number}\n"


def play(seed):
    """Returns all that a duel printed, with the human's insertions where they were typed."""
    command = [os.environ["PROGRAM"], "--seed", str(seed)]
    game = subprocess.Popen(command, stdin=subprocess.PIPE, stdout=subprocess.PIPE, text=True)
    transcript = ""
    for line in game.stdout:
        transcript += line
        if line.startswith("Insert which card"):
            answer = greedy_lines(transcript.rpartition("--- Your turn")[2])
            transcript += f"The human plays {answer}"
        elif line.startswith("Press Enter"):
            answer = "\n"
        else:
            continue
        game.stdin.write(answer)
        game.stdin.flush()
    assert game.wait() == 0
    return transcript


def check_board(board, program, totals, played):
    """Checks what the human saw before a turn, and returns the numbers that it calls unseen."""
    assert listed_program(board) == program, board
    assert f"Points: {score_line(totals)}\n" in board, board
    own, unseen = re.search(r"Your numbers: ([\d ]+) \(.* one of ([\d ]+)\)", board).groups()
    assert sorted(own.split() + unseen.split() + played) == list("123456789"), board
    assert re.search(r"For example: (.*) at C3\n", board)[1] in held_cards(board), board
    return unseen.split()


def check_post_mortem(text, program, unseen, played):
    """Checks the depths that follow a topple, and the numbers that the computer reveals."""
    for routine in "ABC":
        cells = [model.run(program, routine, number).answer() for number in range(1, 10)]
        assert f"\n  {routine}" + "".join(f"{cell:>6}" for cell in cells) + "\n" in text, text
    held = re.search(r"The computer (?:still held ([\d ]+)|had no numbers left)\.", text)[1] or ""
    left = set(unseen) - set(played)
    assert set(held.split()) < left and len(held.split()) == len(left) - 1, text


def check_round(text, first):
    """Checks each turn and the result. Returns how the round's last run ended, and who won."""
    program = model.STARTER
    totals, played, player, ending = collections.Counter(), [], first, "return"
    pieces = re.split(r"The (?=\w+ plays )", text)
    for before, turn in zip(pieces, pieces[1:]):
        assert ending == "return" and turn.startswith(player), text
        if player == "human":
            unseen = check_board(before.rpartition("--- Your turn")[2], program, totals, played)
        card, target, line, routine, number = re.match(MOVE, turn).groups()
        assert number not in played, text
        played.append(number)
        move = Move(card, target, int(line), routine, int(number))
        ending, _, points, report = run = model.run_after(program, move)
        program = model.with_card(program, move)
        assert f"\n{model.prediction(move, run)}\n{report}\n" in turn, turn
        assert turn.count("predicts") == 1 and turn.count("#") == report.count("#"), turn
        assert len(re.findall(r"frame \d:", turn)) == (7 if ending == "overflow" else 0), turn
        assert ("Returned: " in turn) == (ending == "return"), turn
        is_advised = "You had a way out" in turn or "You were trapped" in turn
        assert is_advised == (player == "human" and ending != "return"), turn
        totals[player] += points
        player = OTHER[player]

    if ending == "return":
        assert len(played) == 8 and "Depths for" not in text and "still held" not in text, text
        winner, result = model.leader(totals, first), model.points_result(totals, first)
    else:
        check_post_mortem(text, program, unseen, played)
        winner = player
        result = model.FORFEITS[OTHER[winner]]
    assert f"\n{result}\n" in text and len(re.findall(r"wins? the round", text)) == 1, text
    return ending, winner


def check_duel(transcript):
    """Checks each round and the duel's result. Returns the rounds' endings, and the champion."""
    wins, endings = collections.Counter(), []
    for index, text in enumerate(transcript.split("===== Round")[1:]):
        assert 2 not in wins.values(), transcript
        assert text.startswith(f" {index + 1} (rounds won: {score_line(wins)}) =====\n"), text
        ending, winner = check_round(text, "computer" if index == 1 else "human")
        endings.append(ending)
        wins[winner] += 1

    assert wins[winner] == 2, transcript
    assert transcript.endswith(f"\n{model.duel_result(wins)}\n"), transcript
    return endings, winner


if __name__ == "__main__":
    endings, champions = collections.Counter(), collections.Counter()
    for seed in range(60):
        duel_endings, champion = check_duel(play(seed))
        endings.update(duel_endings)
        champions[champion] += 1

    print(dict(endings), dict(champions))
    assert len(endings) == 3 and len(champions) == 2, "these duels should show every way to end"
