// What a player can type.

pub type Command = nothing | help | quit

// The advice never repeats the line, which may hold a terminal's control codes.
pub data BadCommand { advice: Text }

pub fn parse(line: Str) -> Command fails BadCommand {
  match line.lower_ascii().words().list() {
    [] => :nothing
    ["help"] => :help
    ["quit"] => :quit
    else => fail BadCommand { advice: "That isn't a command. Type help to list them." }
  }
}
