// Replays the owner's example games. A transcript begins with the command that was run, and goes on
// with all that the game printed after its rules. Each line that the player typed is marked by ">".
import server/scenarios
import ./games { play, with_game }
import ./screen

const transcripts = embed "../test/transcripts/"

data Example { options: Text, typed: Text, printed: Text }

fn read_example(name: Str) -> Example {
  (_, contents) = transcripts.first_where(file => file.0 == name) else panic("no such file")
  transcript = contents.utf8_lossy()
  lines = transcript.lines()
  options = lines[0].strip_prefix("$ tmp/main ") else panic("a transcript begins with its command")
  var typed = "", printed = "{screen.rules(options.contains("--learn"))}\n\n"
  for line in lines[1..] {
    match line.strip_prefix(">") {
      some(answer) => typed.add("{answer.trim_prefix(" ")}\n")
      none => printed.add("{line}\n")
    }
  }

  Example { options, typed, printed }
}

test "the owner's example games print just what they should" with scenarios {
  example = read_example(each(transcripts.map(file => file.0)))
  with_game(() => {
    expect play(example.typed, example.options) == example.printed
  })
}
