# Who Topples the Stack
A card duel against the computer, in which you build a tiny shared program and then have to run it.
