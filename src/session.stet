// One player's side of the conversation: it turns each line into a reply.
import ./command

pub data Reply { text: Text, is_last: Bool = false }

pub type Session {}

pub fn Session.new() -> Session { Session {} }

pub fn greeting() -> Reply { Session.new().reply("Guess the Failing Drives\n") }

pub fn Session.answer(edit self, line: Str) -> Reply {
  typed = command.parse(line) catch e { return @refuse(e.advice) }
  match typed {
    :nothing => @reply("")
    :help => @reply("Commands: help, quit\n")
    :quit => Reply { text: "Goodbye.\n", is_last: true }
  }
}

pub fn Session.refuse(self, reason: Str) -> Reply { @reply("Sorry: {reason}\n") }

// Every reply but the last ends with a prompt, which is the only line that starts with "[".
fn Session.reply(self, lines: Str) -> Reply {
  Reply { text: "{lines}[no game | type new or help]\n" }
}
