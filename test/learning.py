#!/usr/bin/env python3
"""Plays whole duels with --learn against the built program, guessing, erasing and taking back.

Each question, verdict, board, refusal, way out and result is compared with a model of the rules.
"""
import collections
import os
import random
import re
import subprocess

import model
from duels import MOVE, held_cards, listed_program
from model import GUESSES, OTHER, Move, score_line, with_card, without_card

PROMPTS = ("Insert which", "Run which", "How deep", "Press Enter")
seen = collections.Counter()


def check_way_out(text, program, cards, numbers, stars):
    choices = [("", program)] + [
        (f"erase {routine}{line}, ", without_card(program, routine, line))
        for routine in "ABC"
        for line in range(1, len(program[routine]) + 1)
        if stars >= 2
    ]
    for erasure, left in choices:
        safe = [m for m in model.legal_moves(left, cards, numbers) if not model.run_after(left, m).topples()]
        if safe:
            told = re.match(rf"You had a way out: {erasure}(.*)\.\n", text)
            assert told and told[1] in map(str, safe), text
            seen["way out by erasing" if erasure else "way out"] += 1
            return
    assert text.startswith("You were trapped: none of your moves was safe.\n"), text
    seen["trapped with stars" if stars >= 2 else "trapped"] += 1


class Duel:
    def __init__(self, seed):
        self.rng, self.marks, self.is_practice = random.Random(seed), [], seed % 4 == 0
        command = [os.environ["PROGRAM"], "--seed", str(seed), "--learn"]
        command += ["--practice"] * self.is_practice
        self.game = subprocess.Popen(command, stdin=subprocess.PIPE, stdout=subprocess.PIPE, text=True)
        self.read()

    def read(self):
        """Keeps all that's printed before the next prompt, and that prompt."""
        self.text, self.prompt = "", ""
        for line in self.game.stdout:
            if line.startswith(PROMPTS):
                self.prompt = line
                break
            self.text += line
        return self.text

    def type(self, line):
        print(line, file=self.game.stdin, flush=True)
        return self.read()

    def check_board(self, program, stars):
        assert listed_program(self.text[self.text.rindex("  A(n):") :]) == program, self.text
        assert f"Points: {score_line(self.points)}\n" in self.text, self.text
        assert self.text.endswith(f")\nYour stars:   {stars}\n"), self.text
        place = "C3" if len(program["C"]) >= 2 else f"C{len(program['C']) + 1}"
        assert self.prompt.endswith(f": {held_cards(self.text)[0]} at {place}\n"), self.prompt

    def run(self, player, move, is_asked=True, last_line=None):
        """Answers the question about a run. Returns if it toppled, and drops what's been checked."""
        run, verdict = model.run(self.program, move.routine, move.number), ""
        answer = run.answer()
        if last_line:
            self.type(last_line)
        if is_asked:
            assert not re.search("predicts|#|Returned", self.text.rpartition("---")[2]), self.text
            question = f"How deep will {move.call()} go? Type 1 to 6, over, long or pass.\n"
            assert self.prompt == question, self.prompt
            assert listed_program(self.type("board")) == self.program, self.text
            assert self.type(self.rng.choice(["back", "depths", "erase A1", "0"])) == "Guess first.\n"
            guess = self.rng.choice([answer] * 6 + ["pass", "6", self.rng.choice(GUESSES)])
            self.type(guess.upper())
            if guess != "pass":
                self.marks.append(guess == answer)
                self.stars += guess == answer
                wrong = f"You guessed {guess}, but the answer was {answer}.\n"
                verdict = f"Right! Your stars: {self.stars}.\n" if guess == answer else wrong
        account = f"{model.prediction(move, run)}\n{run.report}\n{verdict}"
        assert self.text.startswith(account), (account, self.text)
        self.text = self.text[len(account) :]
        assert self.text.startswith(("\n", "You had", "You were")), self.text
        self.points[player] += run.points
        return run.topples()

    def computer_turn(self):
        card, target, line, routine, number = re.search(MOVE, self.text).groups()
        move = Move(card, target, int(line), routine, int(number))
        self.program = with_card(self.program, move)
        assert listed_program(self.text.rpartition("---")[2]) == self.program, self.text
        return self.run("computer", move)

    def erase_at_random(self, program, stars):
        """Tries a few places, and returns the program and the stars that are left."""
        has_erased = False
        for _ in range(self.rng.choice([0, 0, 1, 2])):
            routine, line = self.rng.choice("ABC"), self.rng.randint(1, 3)
            self.type(f"erase {routine}{line}")
            if has_erased:
                assert self.text == "It's one erasure a turn.\n", self.text
            elif line > len(program[routine]):
                assert self.text == f"There's no card at {routine}{line}.\n", self.text
            elif stars < 2:
                assert self.text == "Erasing takes 2 stars.\n", self.text
            else:
                program, stars, has_erased = without_card(program, routine, line), stars - 2, True
                self.check_board(program, stars)
        return program, stars

    def human_turn(self):
        cards = held_cards(self.text)
        numbers = [int(n) for n in re.search(r"Your numbers: ([\d ]+)", self.text)[1].split()]
        start, has_seen_chart = (self.program, cards, numbers, self.stars), False
        while True:
            self.check_board(self.program, self.stars)
            program, stars = self.erase_at_random(self.program, self.stars)
            if self.rng.random() < 0.2:
                assert ("Depths for" in self.type("depths")) == self.is_practice, self.text
                has_seen_chart = self.is_practice
            if stars == self.stars or self.rng.random() < 0.8:
                if self.rng.choice([True] * 5 + [False]):
                    move = model.greedy_move(program, cards, numbers)
                else:
                    move = self.rng.choice(model.legal_moves(program, cards, numbers))
                self.type(move.insertion())
                assert self.type("erase A1") == "Erase before you insert.\n", self.text
                if self.rng.random() < 0.8:
                    break
            self.type("back")

        seen["erasure"] += stars != self.stars
        self.program, self.stars = with_card(program, move), stars
        toppled = self.run("human", move, not has_seen_chart, f"{move.routine} {move.number}")
        if toppled:
            check_way_out(self.text, *start)
        return toppled

    def round(self, first):
        """Plays a round, and returns its winner."""
        self.program = model.STARTER
        self.points, self.stars = collections.Counter(), 0
        for player in [first, OTHER[first]] * 4:
            if self.human_turn() if player == "human" else self.computer_turn():
                assert f"\n{model.FORFEITS[player]}\n" in self.text, self.text
                assert "stars add" not in self.text, self.text
                return OTHER[player]

        on_runs = model.leader(self.points, first)
        self.points["human"] += 2 * self.stars
        winner, result = model.leader(self.points, first), model.points_result(self.points, first)
        assert self.text.startswith(f"\nYour stars add {2 * self.stars} points.\n{result}"), self.text
        seen["won by stars" if winner != on_runs else "on points"] += 1
        return winner

    def play(self):
        wins = collections.Counter()
        for first in ["human", "computer", "human"]:
            wins[self.round(first)] += 1
            if 2 in wins.values():
                break
            assert self.type("erase A1") == "The round is over.\n\n", self.text
            self.type("")
        tally = f"Right guesses: {sum(self.marks)} of {len(self.marks)}."
        assert self.text.endswith(f"{model.duel_result(wins)}\n{tally}\n"), self.text
        assert self.game.wait() == 0


for seed in range(int(os.environ.get("DUELS", 150))):
    Duel(seed).play()

print(dict(seen))
assert len(+seen) == 7, "these duels should show every way out, and every way to end"
