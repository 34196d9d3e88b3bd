"""A model of README.md's rules, and of the lines that the game should print for them.

The scripts check the game against this, so it must never share code with the game.
"""
import collections
import itertools

STARTER = {"A": ["shrink 1", "call B"], "B": ["shrink 1", "call C"], "C": ["shrink 1", "score"]}
CARDS = ["score", "shrink 1", "shrink 2", "call A", "call B", "call C"]
NUMBERS = [1, 2, 3, 4, 5, 6, 7, 8, 9]
GUESSES = ["1", "2", "3", "4", "5", "6", "over", "long"]
OTHER = {"human": "computer", "computer": "human"}
FORFEITS = {
    "human": "You forfeit, so the computer wins the round.",
    "computer": "The computer forfeits, so you win the round!",
}


class Move(collections.namedtuple("Move", "card target line routine number")):
    """Inserts `card` at `line` of the routine `target`, and then runs `routine` with `number`."""

    def insertion(self):
        return f"{self.card} at {self.target}{self.line}"

    def call(self):
        return f"{self.routine}({self.number})"

    def __str__(self):
        return f"{self.insertion()}, then {self.call()}"


class Run(collections.namedtuple("Run", "ending depth points report")):
    def topples(self):
        return self.ending != "return"

    def answer(self):
        """Returns the right guess, which is also what a chart of depths shows."""
        return {"overflow": "over", "run too long": "long"}.get(self.ending, str(self.depth))


class Toppled(Exception):
    pass


def run(program, routine, number):
    """Returns what a run comes to, with the report that should be printed for it."""
    depths, scores, lines = [], [], ["  step  stack"]

    def call(name, argument, chain):
        n, frame = argument, len(chain) + 1

        def step(effect, depth=frame):
            depths.append(depth)
            margin = f"{len(depths):6}  {'#' * depth:.<6}  {'| ' * len(chain)}"
            lines.append(f"{margin}{name}{line} {card}: {effect}")

        for line, card in enumerate(program[name], 1):
            if len(depths) == 30:
                reached = f"TOO LONG! The run reached depth {max(depths)}"
                raise Toppled("run too long", f"{reached}, and isn't done after 30 steps.")
            if card == "score":
                scores.append(1)
                step("+1")
            elif card.startswith("shrink"):
                n -= int(card[-1])
                step(f"n = {n}")
            elif n == 0:
                step("skipped, as n = 0")
            else:
                callee = f"{card[-1]}({n})"
                link = f"  frame {frame}: {name}({argument}) calls {callee} at {name}{line}"
                if frame == 6:
                    step(f"no room for {callee}")
                    heading = "STACK OVERFLOW! This is the chain of calls:"
                    last = f"  frame 7: {callee} doesn't fit"
                    raise Toppled("overflow", heading, *chain, link, last)
                step(f"enters {callee}", frame + 1)
                call(card[-1], n, chain + [link])

    try:
        call(routine, number, [])
    except Toppled as toppled:
        ending, *last_lines = toppled.args
        return Run(ending, max(depths), 0, "\n".join(lines + last_lines))
    depth = max(depths, default=1)
    points = depth + len(scores)
    noun = "point" if points == 1 else "points"
    lines.append(f"Returned: depth {depth} + {len(scores)} scored = {points} {noun}.")
    return Run("return", depth, points, "\n".join(lines))


def with_card(program, move):
    cards, index = program[move.target], move.line - 1
    return {**program, move.target: cards[:index] + [move.card] + cards[index:]}


def without_card(program, routine, line):
    cards = program[routine]
    return {**program, routine: cards[: line - 1] + cards[line:]}


def legal_moves(program, cards, numbers):
    """Lists each move that doesn't erase."""
    return [
        Move(card, target, line, routine, number)
        for card in sorted(set(cards))
        for target in "ABC"
        for line in range(1, len(program[target]) + 2)
        for routine in "ABC"
        for number in numbers
    ]


def run_after(program, move):
    return run(with_card(program, move), move.routine, move.number)


def greedy_move(program, cards, numbers):
    """Returns the move that scores most, with no thought for traps."""
    moves = legal_moves(program, cards, numbers)
    return max(moves, key=lambda move: (run_after(program, move).points, move))


def listing(program):
    columns = [
        [f"{name}(n):"] + [f"{name}{line}  {card}" for line, card in enumerate(cards + ["."], 1)]
        for name, cards in program.items()
    ]
    rows = itertools.zip_longest(*columns, fillvalue="")
    return "\n".join("  " + "".join(f"{cell:18}" for cell in row).rstrip() for row in rows)


def depths(program):
    rows = {"n": NUMBERS} | {name: [run(program, name, n).answer() for n in NUMBERS] for name in "ABC"}
    lines = [f"  {label}" + "".join(f"{cell:>6}" for cell in cells) for label, cells in rows.items()]
    return "\n".join(["Depths for this program:", *lines])


def prediction(move, outcome):
    said = f"{move.call()} will reach depth {outcome.depth} and {outcome.ending}"
    return f"The computer predicts that {said}."


def score_line(counts):
    return f"you {counts['human']}, computer {counts['computer']}"


def leader(points, first):
    """Returns who wins a round in which nobody topples."""
    return first if points[first] >= points[OTHER[first]] else OTHER[first]


def points_result(points, first):
    who = "You win" if leader(points, first) == "human" else "The computer wins"
    note = " (a tie goes to the first player)" if points["human"] == points["computer"] else ""
    return f"Nobody toppled. {who} the round on points: {score_line(points)}{note}."


def duel_result(wins):
    headline = "You win the duel!" if wins["human"] == 2 else "The computer wins the duel."
    return f"{headline} Rounds won: {score_line(wins)}."
