// What an operator can ask.
import ./refusal { Refusal }
import ./report { Report, max_path_size }
import ./request { Command }

pub type SitePath = Text where it.size <= max_path_size

// A section is all the paths that start with its prefix.
pub type Topic =
  | count(SitePath)
  | section(SitePath)
  | compare(SitePath, SitePath)
  | top
  | risers
  | where(SitePath)

pub type Limit = Int where 1 <= it <= 1000

// A question's options. Its window has `minutes` minutes, and selection.stet says which is the last
// if there's no `until`. A ranking shows at most `limit` rows. `hosts` is the list that chooses
// some of the fleet. If `is_paired`, risers use a host's report only beside its partner in the
// other window.
pub data Scope {
  minutes: Int = 5,
  until: Int? = none,
  limit: Limit = 10,
  hosts: List<u8>? = none,
  is_paired: Bool = false,
} where minutes >= 1

pub data Question { topic: Topic, scope: Scope }

// Whether it's answered from the hosts' own lists.
pub fn Question.needs_lists(self) -> Bool {
  // Other claims call this, so it can't be left to agree with itself.
  claim result
    != (@topic is :count(_) | :section(_) | :compare(_, _) | :top | :risers
      and @scope.hosts is none
      and not @scope.is_paired)

  @scope.hosts is not none or @scope.is_paired or @topic is :where(_)
}

// The topic is the command's, and its paths are the first arguments, byte for byte.
pub spec fn Topic.is_named_by(self, command: Command?, arguments: [[u8]]) -> Bool {
  match self {
    :count(path) => command == :count and arguments.size >= 1 and arguments[0] == path.bytes
    :section(prefix) => command == :section and arguments.size >= 1 and arguments[0] == prefix.bytes
    :compare(left, right) => command == :compare
      and arguments.size >= 2
      and arguments[0] == left.bytes
      and arguments[1] == right.bytes
    :top => command == :top
    :risers => command == :risers
    :where(path) => command == :where and arguments.size >= 1 and arguments[0] == path.bytes
  }
}

// The value of the last option that has this name.
pub spec fn option_value(options: [[u8]], name: [u8]) -> [u8]? {
  last = try options.last()
  if last.cut('=').0 == name { return last.cut('=').1 }
  option_value(options[..options.size - 1], name)
}

// The defaults here are the protocol's, and not the code's.
pub spec fn Scope.is_set_by(self, options: [[u8]]) -> Bool {
  @minutes == (option_value(options, "minutes")?.parse_digits(10) else 5)
    and @until == option_value(options, "until")?.parse_digits(10)
    and @limit == (option_value(options, "limit")?.parse_digits(10) else 10)
    and @hosts == option_value(options, "hosts")
    and @is_paired == (option_value(options, "paired") is not none)
}

// The arguments that follow a command's paths.
pub spec fn options_of(command: Command?, arguments: [[u8]]) -> [[u8]] {
  paths = if command == :count or command == :section or command == :where {
    1
  } else if command == :compare {
    2
  } else {
    0
  }

  arguments[min(paths, arguments.size)..]
}

spec fn is_reportable(word: [u8]) -> Bool { word.utf8() is some(path) and report.is_path(path) }

spec fn are_options(options: [[u8]], has_limit: Bool, can_pair: Bool) -> Bool {
  every option in options { is_option(option, has_limit, can_pair) }
}

spec fn is_option(option: [u8], has_limit: Bool, can_pair: Bool) -> Bool {
  name = option.cut('=').0
  text = option.cut('=').1 else return false
  if name == "hosts" {
    return every item in text.parts(',') { item.size > 0 }
  }

  if name == "paired" { return can_pair and text == "yes" }
  text.parse_digits(10) is some(value)
    and ((name == "minutes" and value >= 1)
      or name == "until"
      or (name == "limit" and has_limit and 1 <= value <= 1000))
}

// The words are a question, by the protocol.
pub spec fn is_well_formed(command: Command?, arguments: [[u8]]) -> Bool {
  options = options_of(command, arguments)
  known = command else return false
  match known {
    :count | :section => arguments is [path, ..]
      and is_reportable(path)
      and are_options(options, has_limit: false, can_pair: false)
    :compare => arguments is [left, right, ..]
      and is_reportable(left)
      and is_reportable(right)
      and are_options(options, has_limit: false, can_pair: false)
    :top => are_options(options, has_limit: true, can_pair: false)
    :risers => are_options(options, has_limit: true, can_pair: true)
    :where => arguments is [path, ..]
      and is_reportable(path)
      and are_options(options, has_limit: true, can_pair: false)
    :now | :report => false
  }
}

// Any path that a host can report can be asked about.
pub proof fn reported_paths_can_be_named(sent: Report, left: Text, right: Text) {
  require sent.counts.has(left), sent.counts.has(right)
  claim is_well_formed(:count, [left.bytes]) and is_well_formed(:compare, [left.bytes, right.bytes])
  claim is_well_formed(:where, [left.bytes]) and is_well_formed(:section, [left.bytes])
}

// Reads the words after a command. Its paths come first, and the rest are options.
pub fn parse(command: Command, arguments: [[u8]]) -> Question fails Refusal {
  (topic, paths): (Topic, Int) = match (command, arguments) {
    (:count, [path, ..]) => (:count(parse_path(path)), 1)
    (:section, [prefix, ..]) => (:section(parse_path(prefix)), 1)
    (:compare, [left, right, ..]) => (:compare(parse_path(left), parse_path(right)), 2)
    (:top, _) => (:top, 0)
    (:risers, _) => (:risers, 0)
    (:where, [path, ..]) => (:where(parse_path(path)), 1)
    (:count | :section | :compare | :where | :now | :report, _) => fail :bad_arguments
  }

  has_limit = topic is :top | :risers | :where(_)
  scope = parse_scope(arguments[paths..], has_limit, can_pair: topic is :risers)
  Question { topic, scope }
}

fn parse_path(word: [u8]) -> SitePath fails Refusal {
  if word.utf8() is some(path) and report.is_path(path) { path } else { fail :bad_path }
}

// Each option is NAME=VALUE.
fn parse_scope(options: [[u8]], has_limit: Bool, can_pair: Bool) -> Scope fails Refusal {
  claim succeeds == are_options(options, has_limit, can_pair)
  claim if succeeds { result.is_set_by(options) }

  var scope = Scope {}
  for option in options {
    (name, rest) = option.cut('=')
    value = rest else fail :bad_arguments
    match name {
      "minutes" => scope.minutes = parse_number(value, least: 1)
      "until" => scope.until = parse_number(value)
      "limit" if has_limit => scope.limit = Limit.of(parse_number(value)) else fail :bad_arguments
      "hosts" if not value.split(',').any(item => item.is_empty()) => scope.hosts = copy value
      "paired" if can_pair and value == "yes" => scope.is_paired = true
      else => fail :bad_arguments
    }
  }

  scope
}

fn parse_number(digits: [u8], least: Int = 0) -> Int fails Refusal {
  number = Int.of(digits.parse_digits(10) else fail :bad_arguments) else fail :bad_arguments
  if number < least { fail :bad_arguments }
  number
}
