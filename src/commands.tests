test "each command is read, in any case and spacing" {
  expect parse("buy 10 pencils") == :act(:pencil, :buy(10))
  expect parse("  Buy 3  from NIB ") == :buy_from(:nib, 3)
  expect parse("price eraser $1,000.50") == :act(:eraser, :price(1000.50))
  expect parse("unlist rulers") == :act(:ruler, :unlist)
  expect parse("keep 7 pencils") == :act(:pencil, :keep(7))
  expect parse("Keep 0 ruler") == :act(:ruler, :keep(0))
  expect parse(each("next", "n")) == :next(1)
  expect parse(each("next 5", "N 5")) == :next(5)
  expect parse(each("look", "l")) == :look
  expect parse(each("help", "?")) == :help
  expect parse("study pencils") == :act(:pencil, :study)
  expect parse("study Nib") == :study_robot(:nib)
  expect parse("quit") == :quit
}

test "a count may have a comma, as a price may" {
  expect parse("buy 1,000 pencils") == :act(:pencil, :buy(1000))
}

test "any count can be typed as the game prints it, or without its commas" (count: Count) {
  typed = each(count.with_commas(), "{count}")
  expect parse("buy {typed} pencils") == :act(:pencil, :buy(count))
  expect parse("buy {typed} from nib") == :buy_from(:nib, count)
  expect parse("keep {typed} pencils") == :act(:pencil, :keep(count))
  expect parse("next {typed}") == :next(count)
}

test "a mistake is named" {
  expect parse(each("", "dance", "look please")) fails :unknown_command
  expect parse(each("buy", "buy pencil 10", "buy -1 pencils")) fails :buy_usage
  expect parse(
    each("buy 0 pencils", "buy 1.5 pencils", "buy -1 from nib", "buy 99999999999999999999 pencils")
  ) fails :bad_count
  expect parse(each("buy 1,5 pencils", "buy 0,005 pencils", "buy +1 from nib")) fails :bad_count
  expect parse(each("buy 1 pony", "price pony 1", "unlist pony")) fails :unknown_good
  expect parse(each("study", "study nib hard")) fails :study_usage
  expect parse("buy 1 from bob") fails :unknown_robot
  expect parse("study bob") fails :unknown_name
  expect parse(each("price pencil 0", "price pencil 1.001")) fails :bad_price
  expect parse(each("price pencil", "unlist")) fails :price_usage
}

test "a mistake in a run of days is named" {
  expect parse(each("next please", "next 0", "n -1", "next 1.5", "next 1,5")) fails :bad_days
  expect parse("next 5 days") fails :next_usage
}

test "a mistake in a standing order is named" {
  expect parse(each("keep", "keep pencils", "keep pencils 7", "keep -1 pencils")) fails :keep_usage
  expect parse(
    each("keep 1.5 pencils", "keep 1,5 pencils", "keep 99999999999999999999 pencils")
  ) fails :bad_level
  expect parse("keep 1 pony") fails :unknown_good
}

test "a rule is read with its bounds, in either order" {
  rule = Rule { watch: :cheapest, rate: 0.95 }
  expect parse("price pencil 0.95 x cheapest") == :act(:pencil, :rule(rule))
  expect parse("price pencil 0.95 x cheapest min $1")
    == :act(:pencil, :rule(Rule { ..rule, min: 1.00 }))
  expect parse("price pencil 0.95 x cheapest max 3")
    == :act(:pencil, :rule(Rule { ..rule, max: 3.00 }))
  expect parse("price pencil 0.95 x cheapest {each("min 3 max 1,000", "max 1000 min 3.00")}")
    == :act(:pencil, :rule(Rule { ..rule, min: 3.00, max: 1000.00 }))
  expect parse("Price Rulers 100 X Nib")
    == :act(:ruler, :rule(Rule { watch: :rival(:nib), rate: 100 }))
  expect parse("price ruler 0.01 x dearest min 2 max 2")
    == :act(:ruler, :rule(Rule { watch: :dearest, rate: 0.01, min: 2.00, max: 2.00 }))
}

test "a mistake in a rule is named" {
  for rate in ["0", "0.0099", "100.0001", "0.99999", "-1", "+1", "$1", "1e1", "0,5", "x", "."] {
    expect parse("price pencil {rate} x nib") fails :bad_rate
  }

  for rest in ["", "nib min", "nib 3", "nib min 1 min 2", "nib max 1 min 1 max 1"] {
    expect parse("price pencil 1 x {rest}") fails :rule_usage
  }

  expect parse("price pencil 1 x {each("bob", "nobody")}") fails :unknown_watch
  expect parse(
    "price pencil 1 x nib {each("min 0", "max 1.001", "min 1 max ten")}"
  ) fails :bad_price
  expect parse("price pencil 1 x nib max 2.99 min 3") fails :crossed_bounds
  expect parse("price pony 1 x nib") fails :unknown_good
}

test "wherever a price goes, it's taken as printed, and not with more decimals" (price: Price) {
  before =
    each("price pencil", "price all", "price all 1 x nib min", "price all 1 x nib min 0.01 max")
  typed = each(money.dollars(price), "{price}")
  _ = parse("{before} {typed}")
  expect parse("{before} {typed}{each("0", "1", "0000")}") fails :bad_price
}

test "all is read in place of a good, in capitals or not" {
  all = each("all", "ALL", "All")
  expect parse("buy 2 {all}") == :act_on_all(:buy(2))
  expect parse("price {all} 5") == :act_on_all(:price(5.00))
  expect parse("price {all} 0.95 x cheapest max 3")
    == :act_on_all(:rule(Rule { watch: :cheapest, rate: 0.95, max: 3.00 }))
  expect parse("unlist {all}") == :act_on_all(:unlist)
  expect parse("keep 7 {all}") == :act_on_all(:keep(7))
  expect parse("study {all}") == :act_on_all(:study)
}

test "an unknown good is named before any other mistake" {
  expect parse(
    each("buy 0 pony", "price pony 0", "price pony 0 x nib", "keep 1.5 pony")
  ) fails :unknown_good
}

test "the advice names every good" {
  expect Mistake.unknown_good.advice.contains(each(Good.all).name)
}
