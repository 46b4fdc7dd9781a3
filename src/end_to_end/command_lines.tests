// Turns generated values into command lines for build, with any options in any spelling.
import server/scenarios { CommandResult, run_command }

// An option as it's typed, such as -c 2, -c2, --capacity 2 or --capacity=2.
pub type Spelling = short | short_joined | long | long_joined
pub type OptionValue = u8 where 2 <= it <= 4

pub type BuildOption =
  | names(count: OptionValue)
  | capacity(OptionValue)
  | rate(OptionValue)
  | merger(OptionValue)
  | full
  | wiring

pub data TypedOption { option: BuildOption, spelling: Spelling }
pub type CommandLine = List<TypedOption> where it.size <= 6

// The names that are typed at this place in a command line. No other place has any of them.
pub fn names_at(place: Int, count: Int) -> List<Text> {
  List.filled_by(count, nth => "n{place}_{nth}")
}

fn spelled(typed: TypedOption, place: Int) -> Text {
  (long_name, value): (Str, Text?) = match typed.option {
    :names(count) => ("names", names_at(place, count).join(","))
    :capacity(number) => ("capacity", "{number}")
    :rate(number) => ("rate", "{number}")
    :merger(number) => ("merger", "{number}")
    :full => ("full", none)
    :wiring => ("wiring", none)
  }

  (name, gap) = match typed.spelling {
    :short => ("-{long_name[..1]}", " ")
    :short_joined => ("-{long_name[..1]}", "")
    :long => ("--{long_name}", " ")
    :long_joined => ("--{long_name}", "=")
  }

  if value is some(text) { "{name}{gap}{text}" } else { name }
}

pub fn build_with(options: [TypedOption]) -> CommandResult {
  words = List.filled_by(options.size, place => spelled(options[place], place))
  run_command("build 1:2:3:31 {words.join(" ")}")
}
