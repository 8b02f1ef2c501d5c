// Reads a line that the player typed.
import ./game { Action, Count, Level }
import ./goods { Good }
import ./money { Price, parse_price, plain_digits }
import ./pricing { Rate, Rule, RuleRate, Watch, are_in_order }
import ./sellers { Seller }

pub type Command =
  | act(Good, Action)
  | act_on_all(Action)
  | buy_from(Seller, Count)
  | study_robot(Seller)
  | next(days: Count)
  | look
  | help
  | quit

pub table Mistake | advice: Str {
  unknown_command | "I don't know that command. Type help for the list."
  unknown_good    | "The goods are pencil, eraser, notebook, ruler and stapler."
  unknown_robot   | "That isn't a robot. Type look to see their names."
  unknown_name    | "That isn't a good or a robot. Type look to see their names."
  unknown_watch   | "A rule follows cheapest, dearest or a robot. Type look to see their names."
  bad_count       | "The number to buy has to be a whole number, 1 or more."
  bad_days        | "The number of days has to be a whole number, 1 or more."
  bad_level       | "The number to keep has to be a whole number, 0 or more."
  bad_price       | "A price is in dollars and whole cents, from 0.01 to 92,233,720,368,547,758.07."
  bad_rate        | "A rate is from 0.01 to 100, with four decimals at most."
  crossed_bounds  | "The min can't be above the max."
  buy_usage       | "Try: buy 10 pencils, or buy 10 from ROBOT."
  price_usage     | "Try: price pencil 2.40, or unlist pencil."
  rule_usage      | "Try: price pencil 0.95 x cheapest. You may add min 1.00, max 3.00 or both."
  keep_usage      | "Try: keep 7 pencils, or keep 0 pencils to stop."
  study_usage     | "Try: study pencil, or study ROBOT."
  next_usage      | "Try: next, or next 5."
}

pub fn parse(line: Str) -> Command {
  lowered = line.lower_ascii()
  words = lowered.words().list()
  match words {
    ["buy", count, "from", robot] => :buy_from(parse_robot(robot), parse_count(count))
    ["buy", count, good] if count[0].is_digit() => parse_act(good, () => :buy(parse_count(count)))
    ["buy", ..] => fail Mistake.buy_usage
    ["price", good, price] => parse_act(good, () => :price(parse_amount(price)))
    ["price", good, _, "x", ..] => parse_act(good, () => :rule(parse_rule(words[2..])))
    ["unlist", good] => parse_act(good, () => :unlist)
    ["price" | "unlist", ..] => fail Mistake.price_usage
    ["keep", level, good] if level[0].is_digit() => parse_act(good, () => :keep(parse_level(level)))
    ["keep", ..] => fail Mistake.keep_usage
    ["study", "all"] => :act_on_all(:study)
    ["study", name] => parse_study(name)
    ["study", ..] => fail Mistake.study_usage
    ["next" | "n"] => :next(1)
    ["next" | "n", days] => :next(read_count(days) else fail Mistake.bad_days)
    ["next" | "n", ..] => fail Mistake.next_usage
    ["look" | "l"] => :look
    ["help" | "?"] => :help
    ["quit"] => :quit
    else => fail Mistake.unknown_command
  }
}

fn find_good(word: Str) -> Good? {
  Good.all.first_where(good => word == good.name or word == good.plural)
}

fn parse_good(word: Str) -> Good { find_good(word) else fail Mistake.unknown_good }

// The action is read second, so that an unknown good is the first mistake to be named.
fn parse_act(good: Str, parse_action: fn() -> Action fails Mistake) -> Command {
  if good == "all" { :act_on_all(parse_action()) } else { :act(parse_good(good), parse_action()) }
}

fn parse_robot(word: Str) -> Seller { Seller.from_name(word) else fail Mistake.unknown_robot }

fn parse_study(word: Str) -> Command {
  if find_good(word) is some(good) { return :act(good, :study) }
  :study_robot(Seller.from_name(word) else fail Mistake.unknown_name)
}

fn read_count(word: Str) -> Count? { Count.of(try plain_digits(word)?.to_int()) }

fn parse_count(word: Str) -> Count { read_count(word) else fail Mistake.bad_count }

fn parse_level(word: Str) -> Level {
  number = plain_digits(word)?.to_int() else fail Mistake.bad_level
  Level.of(number) else fail Mistake.bad_level
}

fn parse_amount(word: Str) -> Price { parse_price(word) else fail Mistake.bad_price }

// Reads words such as "0.95 x cheapest max 3.00".
fn parse_rule(words: [Str]) -> Rule {
  [rate, "x", watch, ..] = words else fail Mistake.rule_usage
  (min, max) = parse_bounds(words[3..])
  if not are_in_order(min, max) { fail Mistake.crossed_bounds }
  Rule { rate: read_rate(rate) else fail Mistake.bad_rate, watch: parse_watch(watch), min, max }
}

fn read_rate(word: Str) -> RuleRate? { RuleRate.of(try Rate.read(try plain_digits(word))) }

fn parse_watch(word: Str) -> Watch {
  match word {
    "cheapest" => :cheapest
    "dearest" => :dearest
    else => :rival(Seller.from_name(word) else fail Mistake.unknown_watch)
  }
}

fn parse_bounds(words: [Str]) -> (Price?, Price?) {
  match words {
    [] => (none, none)
    ["min", low] => (parse_amount(low), none)
    ["max", high] => (none, parse_amount(high))
    ["min", low, "max", high] | ["max", high, "min", low] => (parse_amount(low), parse_amount(high))
    else => fail Mistake.rule_usage
  }
}
