// Turns generated values into command lines for build, with any options in any spelling.
import server/scenarios { CommandResult, run_command }

// An option as it's typed, such as -c 2, -c2, --capacity 2 or --capacity=2.
pub type Spelling = short | short_joined | long | long_joined
pub type Amount = u8 where 2 <= it <= 4

pub type Setting =
  | names(count: Amount)
  | capacity(Amount)
  | rate(Amount)
  | merger(Amount)
  | full
  | wiring

pub data Typed { setting: Setting, spelling: Spelling }
pub type CommandLine = List<Typed> where it.size <= 6

// The names that are typed at this place in a command line. No other place has any of them.
pub fn names_at(place: Int, count: Int) -> List<Text> {
  List.filled_by(count, nth => "n{place}_{nth}")
}

fn spelled(typed: Typed, place: Int) -> Text {
  (option, value): (Str, Text?) = match typed.setting {
    :names(count) => ("names", names_at(place, count).join(","))
    :capacity(amount) => ("capacity", "{amount}")
    :rate(amount) => ("rate", "{amount}")
    :merger(amount) => ("merger", "{amount}")
    :full => ("full", none)
    :wiring => ("wiring", none)
  }

  (name, gap) = match typed.spelling {
    :short => ("-{option[..1]}", " ")
    :short_joined => ("-{option[..1]}", "")
    :long => ("--{option}", " ")
    :long_joined => ("--{option}", "=")
  }

  if value is some(text) { "{name}{gap}{text}" } else { name }
}

pub fn build_with(options: [Typed]) -> CommandResult {
  words = List.filled_by(options.size, place => spelled(options[place], place))
  run_command("build 1:2:3:31 {words.join(" ")}")
}
