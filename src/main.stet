// Who Topples the Stack: a card duel against the computer, played a line at a time.
import ./program { Program }
import ./screen

fn main() -> u8 {
  Console.print(screen.listing(Program.starter()))
  0
}
