// Reads a line that the player typed. A read_ function returns none for a word that it can't read,
// and a parse_ function fails with a Mistake. If a line has several, the first that's met is named.
import ./game { Action, Count, Level }
import ./goods { Good }
import ./money { Price, plain_digits, read_price }
import ./pricing { Rate, Rule, RuleRate, Watch, are_in_order }
import ./sellers { Seller }

pub type Command =
  | act(Good, Action)
  | act_on_all(Action)
  | buy_from(Seller, Count)
  | study_robot(Seller)
  | next(days: Count)
  | look
  | help
  | quit

pub table Mistake | advice: Str {
  unknown_command | "I don't know that command. Type help for the list."
  unknown_good    | "The goods are pencil, eraser, notebook, ruler and stapler."
  unknown_robot   | "That isn't a robot. Type look to see their names."
  unknown_name    | "That isn't a good or a robot. Type look to see their names."
  unknown_watch   | "A rule follows cheapest, dearest or a robot. Type look to see their names."
  bad_count       | "The number to buy has to be a whole number, 1 or more."
  bad_days        | "The number of days has to be a whole number, 1 or more."
  bad_level       | "The number to keep has to be a whole number, 0 or more."
  bad_price       | "A price is in dollars and whole cents, from 0.01 to 92,233,720,368,547,758.07."
  bad_rate        | "A rate is from 0.01 to 100, with four decimals at most."
  crossed_bounds  | "The min can't be above the max."
  buy_usage       | "Try: buy 10 pencils, or buy 10 from ROBOT."
  price_usage     | "Try: price pencil 2.40, or unlist pencil."
  rule_usage      | "Try: price pencil 0.95 x cheapest. You may add min 1.00, max 3.00 or both."
  keep_usage      | "Try: keep 7 pencils, or keep 0 pencils to stop."
  study_usage     | "Try: study pencil, or study ROBOT."
  next_usage      | "Try: next, or next 5."
}

// The goods that an action is for.
type Target = one(Good) | all

pub fn parse(line: Str) -> Command {
  lowered = line.lower_ascii()
  words = lowered.words().list()

  // The two is_digit guards only choose the advice. Without a digit where the number belongs, as in
  // "buy pencils 10", the player is shown the command's form, and not told that 10 isn't a good.
  match words {
    ["buy", count, "from", robot] => :buy_from(parse_robot(robot), parse_count(count))
    ["buy", count, good] if count[0].is_digit() =>
      parse_target(good).given(:buy(parse_count(count)))
    ["buy", ..] => fail Mistake.buy_usage
    ["price", good, price] => parse_target(good).given(:price(parse_price(price)))
    ["price", good, rate, "x", ..] => parse_target(good).given(:rule(parse_rule(rate, words[4..])))
    ["unlist", good] => parse_target(good).given(:unlist)
    ["price" | "unlist", ..] => fail Mistake.price_usage
    ["keep", level, good] if level[0].is_digit() =>
      parse_target(good).given(:keep(parse_level(level)))
    ["keep", ..] => fail Mistake.keep_usage
    ["study", name] => parse_study(name)
    ["study", ..] => fail Mistake.study_usage
    ["next" | "n"] => :next(1)
    ["next" | "n", days] => :next(read_count(days) else fail Mistake.bad_days)
    ["next" | "n", ..] => fail Mistake.next_usage
    ["look" | "l"] => :look
    ["help" | "?"] => :help
    ["quit"] => :quit
    else => fail Mistake.unknown_command
  }
}

fn Target.given(self, action: Action) -> Command {
  match self {
    :one(good) => :act(good, action)
    :all => :act_on_all(action)
  }
}

fn parse_target(word: Str) -> Target { read_target(word) else fail Mistake.unknown_good }

fn parse_robot(word: Str) -> Seller { Seller.from_name(word) else fail Mistake.unknown_robot }

fn parse_count(word: Str) -> Count { read_count(word) else fail Mistake.bad_count }

fn parse_level(word: Str) -> Level { read_level(word) else fail Mistake.bad_level }

fn parse_price(word: Str) -> Price { read_price(word) else fail Mistake.bad_price }

fn parse_study(word: Str) -> Command {
  if read_target(word) is some(target) { return target.given(:study) }
  :study_robot(Seller.from_name(word) else fail Mistake.unknown_name)
}

// `rest` is the words after the x, such as "cheapest max 3.00". A mistake in the bounds is named
// before one in the rate, and that before one in the robot.
fn parse_rule(rate: Str, rest: [Str]) -> Rule {
  watch = rest.first() else fail Mistake.rule_usage
  (min, max) = parse_bounds(rest[1..])
  if not are_in_order(min, max) { fail Mistake.crossed_bounds }
  Rule {
    rate: read_rate(rate) else fail Mistake.bad_rate,
    watch: read_watch(watch) else fail Mistake.unknown_watch,
    min,
    max,
  }
}

fn parse_bounds(words: [Str]) -> (Price?, Price?) {
  match words {
    [] => (none, none)
    ["min", low] => (parse_price(low), none)
    ["max", high] => (none, parse_price(high))
    ["min", low, "max", high] | ["max", high, "min", low] => (parse_price(low), parse_price(high))
    else => fail Mistake.rule_usage
  }
}

fn read_target(word: Str) -> Target? {
  if word == "all" { return :all }
  :one(try Good.all.first_where(good => word == good.name or word == good.plural))
}

fn read_watch(word: Str) -> Watch? {
  match word {
    "cheapest" => :cheapest
    "dearest" => :dearest
    else => :rival(try Seller.from_name(word))
  }
}

fn read_rate(word: Str) -> RuleRate? { RuleRate.of(try Rate.read(try plain_digits(word))) }

fn read_count(word: Str) -> Count? { Count.of(try read_whole_number(word)) }

fn read_level(word: Str) -> Level? { Level.of(try read_whole_number(word)) }

fn read_whole_number(word: Str) -> Int? { plain_digits(word)?.to_int() }
