// Turns a player's line into a command.
import ./records { Crate }

pub type Command = crates | crate(Crate) | quit

// A line that isn't a command. `advice` is what to tell the player.
pub data BadCommand { advice: Text }

pub fn parse(line: Str) -> Command fails BadCommand {
  lower = line.lower_ascii()
  match lower.words().list() {
    ["crates"] => :crates
    ["crates", name] => :crate(parse_crate(name))
    ["quit"] => :quit
    else => fail BadCommand { advice: "That isn't a command." }
  }
}

fn parse_crate(name: Str) -> Crate {
  Crate.from_name(name) else fail BadCommand { advice: "There's no such crate. Try `crates`." }
}
