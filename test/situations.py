"""Counts what a script's duels came across, so that it can't pass without trying what it's meant to."""
import collections

seen = collections.Counter()


def require_seen(*situations):
    print(dict(seen))
    missing = [situation for situation in situations if not seen[situation]]
    assert not missing, f"no duel came across: {', '.join(missing)}"
