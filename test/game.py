"""Drives the built program, $PROGRAM, through pipes."""
import os
import re
import subprocess

PROMPTS = ("Insert which", "Run which", "How deep", "Press Enter")


def command(seed, options):
    return [os.environ["PROGRAM"], "--seed", str(seed), *options]


def play_through(seed, options, typed):
    """Returns all that a game prints when it's given all of its input at once."""
    done = subprocess.run(command(seed, options), input=typed, capture_output=True, text=True, check=True)
    return done.stdout


class Game:
    """A game that's played a line at a time.

    `prompt` is the line that it's waiting at, and `text` is what came before that and hasn't been
    checked yet. All of the text has to be checked before the next line is typed.
    """

    def __init__(self, seed, options):
        self.process = subprocess.Popen(
            command(seed, options), stdin=subprocess.PIPE, stdout=subprocess.PIPE, text=True
        )
        self.read()

    def read(self):
        self.text, self.prompt = "", ""
        for line in self.process.stdout:
            if line.startswith(PROMPTS):
                self.prompt = line.rstrip("\n")
                return
            self.text += line

    def type(self, line):
        self.check(self.text == "", "nothing more before the prompt")
        print(line, file=self.process.stdin, flush=True)
        self.read()

    def check(self, is_so, expected):
        assert is_so, f"{self.process.args}\nExpected:\n{expected}\nGot:\n{self.text}{self.prompt}"

    def expect(self, lines):
        """Checks that the text goes on with these lines, and moves past them."""
        self.check(self.text.startswith(f"{lines}\n"), lines)
        self.text = self.text.removeprefix(f"{lines}\n")

    def match(self, pattern):
        """Is like `expect`, but for a pattern, and returns its groups."""
        found = re.match(f"{pattern}\n", self.text)
        self.check(found, pattern)
        self.text = self.text[found.end() :]
        return found.groups()

    def expect_prompt(self, prompt):
        self.check(self.text == "" and self.prompt == prompt, prompt)

    def expect_answer(self, line, answer):
        """Types a line that should get just this answer, and then the same prompt."""
        prompt = self.prompt
        self.type(line)
        self.expect(answer)
        self.expect_prompt(prompt)

    def expect_exit(self):
        self.expect_prompt("")
        assert self.process.wait() == 0, self.process.args
