"""Follows a duel, knowing only what the game prints, and checks each line of it against the model."""
import collections

import model
from game import Game
from model import OTHER, Move
from situations import seen

Hand = collections.namedtuple("Hand", "cards numbers")


def numbers_in(text):
    return [int(word) for word in text.split()]


class Referee:
    """A script subclasses this to play the human's side, and to check what only it types."""

    def __init__(self, seed, options=()):
        self.game, self.is_learning = Game(seed, options), "--learn" in options
        self.game.match(rf"(?s)WHO TOPPLES THE STACK\n.*\nTo get these deals again, use --seed {seed}\.")

    def type_move(self, hand):
        """Types a turn up to its run. Returns the move, with the program and stars that it's made on."""
        raise NotImplementedError

    def type_guess(self, player, move, run):
        """Answers any question about a run. Returns the verdict that's due, if any is."""
        return None

    def pause(self):
        self.game.type("")

    def play(self):
        wins = collections.Counter()
        for number, first in enumerate(["human", "computer", "human"], 1):
            self.game.expect(f"\n===== Round {number} (rounds won: {model.score_line(wins)}) =====")
            winner = self.play_round(first)
            wins[winner] += 1
            if wins[winner] == 2:
                break
            self.game.expect("")
            self.game.expect_prompt("Press Enter for the next round.")
            self.pause()
        self.game.expect(f"\n{model.duel_result(wins)}")
        seen[f"{winner} wins the duel"] += 1

    def play_round(self, first):
        """Returns the round's winner."""
        self.program, self.points, self.stars = model.STARTER, collections.Counter(), 0
        self.played = []
        for player in [first, OTHER[first]] * 4:
            run = self.human_turn() if player == "human" else self.computer_turn()
            if run.topples():
                self.check_post_mortem()
                self.game.expect(f"\n{model.FORFEITS[player]}")
                seen[run.ending] += 1
                return OTHER[player]

        leader_on_runs = model.leader(self.points, first)
        self.points["human"] += 2 * self.stars
        self.game.expect("")
        if self.is_learning:
            self.game.expect(f"Your stars add {2 * self.stars} points.")
        self.game.expect(model.points_result(self.points, first))
        winner = model.leader(self.points, first)
        seen["won on points" if winner == leader_on_runs else "won by stars"] += 1
        return winner

    def human_turn(self):
        self.game.expect("\n--- Your turn ---")
        hand = self.check_board(self.program, self.stars)
        program_at_start, stars_at_start = self.program, self.stars
        move, program, self.stars = self.type_move(hand)
        self.program = model.with_card(program, move)
        self.game.type(f"{move.routine} {move.number}")
        run = self.check_run("human", move)
        if run.topples():
            self.check_way_out(program_at_start, hand, stars_at_start)
        return run

    def computer_turn(self):
        card, target, line, routine, number = self.game.match(
            r"\n--- The computer plays (.*) at ([ABC])(\d+), then ([ABC])\((\d)\) ---"
        )
        move = Move(card, target, int(line), routine, int(number))
        self.program = model.with_card(self.program, move)
        if self.is_learning:
            self.game.expect(model.listing(self.program))
        return self.check_run("computer", move)

    def insert(self, program, hand, move):
        """Types a legal move's insertion, which the game has to accept."""
        self.game.type(move.insertion())
        self.game.expect(model.listing(model.with_card(program, move)))
        example = f"For example: A {hand.numbers[0]} (or back)"
        self.game.expect_prompt(f"Run which routine, with which number? {example}")

    def check_board(self, program, stars):
        """Returns the hand that the board shows, and keeps the numbers that it calls unseen."""
        self.game.expect(f"{model.listing(program)}\n\nPoints: {model.score_line(self.points)}")
        cards, own, unseen = self.game.match(
            r"Your cards:   (.*)\nYour numbers: ([\d ]+)   \(the computer holds all but one of ([\d ]+)\)"
        )
        hand, self.unseen = Hand(cards.split(", "), numbers_in(own)), numbers_in(unseen)
        assert sorted(hand.numbers + self.unseen + self.played) == model.NUMBERS, (own, unseen, self.played)
        if self.is_learning:
            self.game.expect(f"Your stars:   {stars}")
        place = "C3" if len(program["C"]) >= 2 else f"C{len(program['C']) + 1}"
        self.game.expect_prompt(f"Insert which card, and where? For example: {hand.cards[0]} at {place}")
        return hand

    def check_run(self, player, move):
        assert move.number not in self.played, (move, self.played)
        self.played.append(move.number)
        run = model.run(self.program, move.routine, move.number)
        verdict = self.type_guess(player, move, run)
        self.game.expect(f"{model.prediction(move, run)}\n{run.report}")
        if verdict:
            self.game.expect(verdict)
        self.points[player] += run.points
        return run

    def check_way_out(self, program, hand, stars):
        choices = [("", program)] + [
            (f"erase {routine}{line}, ", model.without_card(program, routine, line))
            for routine in "ABC"
            for line in range(1, len(program[routine]) + 1)
            if stars >= 2
        ]
        for erasure, left in choices:
            moves = model.legal_moves(left, *hand)
            safe = [str(move) for move in moves if not model.run_after(left, move).topples()]
            if safe:
                [told] = self.game.match(rf"You had a way out: {erasure}(.*)\.")
                assert told in safe, (told, safe)
                seen["way out by erasing" if erasure else "way out"] += 1
                return
        self.game.expect("You were trapped: none of your moves was safe.")
        seen["trapped with stars" if stars >= 2 else "trapped"] += 1

    def check_post_mortem(self):
        """Checks the depths that follow a topple, and the numbers that the computer reveals."""
        self.game.expect(f"\n{model.depths(self.program)}")
        [told] = self.game.match(r"The computer (?:still held ([\d ]+)|had no numbers left)\.")
        held, left = numbers_in(told or ""), set(self.unseen) - set(self.played)
        assert set(held) < left and len(held) == len(left) - 1, (held, left)
