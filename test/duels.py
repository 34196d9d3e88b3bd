#!/usr/bin/env python3
"""Plays whole duels against the built program, always taking the move that scores most.

The referee compares each board, prediction, trace, chain, way out and result with the model.
"""
import model
from referee import Referee
from situations import require_seen


class GreedyDuel(Referee):
    def type_move(self, hand):
        move = model.greedy_move(self.program, *hand)
        self.insert(self.program, hand, move)
        return move, self.program, self.stars


for seed in range(60):
    duel = GreedyDuel(seed)
    duel.play()
    duel.game.expect_exit()

require_seen("won on points", "overflow", "run too long", "human wins the duel", "computer wins the duel")
