#!/usr/bin/env python3
"""Plays whole duels with --learn against the built program, guessing, erasing and taking back.

Beside all that the referee checks, each question, verdict and refusal is compared with the rules.
"""
import os
import random

import model
from referee import Referee
from situations import require_seen, seen


class LearningDuel(Referee):
    def __init__(self, seed):
        self.rng, self.marks, self.is_practice = random.Random(seed), [], seed % 4 == 0
        super().__init__(seed, ["--learn"] + ["--practice"] * self.is_practice)

    def type_move(self, hand):
        self.has_seen_chart = False
        while True:
            program, stars = self.erase_at_random()
            has_erased = stars != self.stars
            if self.rng.random() < 0.2:
                self.ask_for_depths(program)
            if not has_erased or self.rng.random() < 0.8:
                move = self.choose_move(program, hand)
                self.insert(program, hand, move)
                self.game.expect_answer("erase A1", "Erase before you insert.")
                if self.rng.random() < 0.8:
                    seen["erasure"] += has_erased
                    return move, program, stars
            self.game.type("back")
            self.check_board(self.program, self.stars)

    def erase_at_random(self):
        """Tries a few places, and returns the program and the stars that are left."""
        program, stars, has_erased = self.program, self.stars, False
        for _ in range(self.rng.choice([0, 0, 1, 2])):
            routine, line = self.rng.choice("ABC"), self.rng.randint(1, 3)
            erasure = f"erase {routine}{line}"
            if has_erased:
                self.game.expect_answer(erasure, "It's one erasure a turn.")
            elif line > len(program[routine]):
                self.game.expect_answer(erasure, f"There's no card at {routine}{line}.")
            elif stars < 2:
                self.game.expect_answer(erasure, "Erasing takes 2 stars.")
            else:
                program, stars, has_erased = model.without_card(program, routine, line), stars - 2, True
                self.game.type(erasure)
                self.check_board(program, stars)
        return program, stars

    def ask_for_depths(self, program):
        refusal = "The computer only shares its depths with --practice."
        self.game.expect_answer("depths", model.depths(program) if self.is_practice else refusal)
        self.has_seen_chart = self.is_practice

    def choose_move(self, program, hand):
        is_greedy = self.rng.choice([True] * 5 + [False])
        if is_greedy:
            return model.greedy_move(program, *hand)
        return self.rng.choice(model.legal_moves(program, *hand))

    def type_guess(self, player, move, run):
        if player == "human" and self.has_seen_chart:
            return None
        self.game.expect_prompt(f"How deep will {move.call()} go? Type 1 to 6, over, long or pass.")
        self.game.expect_answer("board", model.listing(self.program))
        self.game.expect_answer(self.rng.choice(["back", "depths", "erase A1", "0"]), "Guess first.")
        answer = run.answer()
        guess = self.rng.choice([answer] * 6 + ["pass", "6", self.rng.choice(model.GUESSES)])
        self.game.type(guess.upper())
        if guess == "pass":
            return None
        self.marks.append(guess == answer)
        if guess != answer:
            return f"You guessed {guess}, but the answer was {answer}."
        self.stars += 1
        return f"Right! Your stars: {self.stars}."

    def pause(self):
        self.game.expect_answer("erase A1", "The round is over.\n")
        super().pause()


for seed in range(int(os.environ.get("DUELS", 150))):
    duel = LearningDuel(seed)
    duel.play()
    duel.game.expect(f"Right guesses: {sum(duel.marks)} of {len(duel.marks)}.")
    duel.game.expect_exit()

require_seen(
    "erasure", "won on points", "won by stars",
    "way out", "way out by erasing", "trapped", "trapped with stars",
)
