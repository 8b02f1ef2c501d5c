test "each command is read, in any case and spacing" {
  expect parse("buy 10 pencils") == :buy_wholesale(:pencil, 10)
  expect parse("  Buy 3  from NIB ") == :buy_from(:nib, 3)
  expect parse("price eraser $1,000.50") == :price(:eraser, 1000.50)
  expect parse("unlist rulers") == :unlist(:ruler)
  expect parse("keep 7 pencils") == :keep(:pencil, 7) and parse("Keep 0 ruler") == :keep(:ruler, 0)
  expect parse(each("next", "n")) == :next(1)
  expect parse(each("next 5", "N 5")) == :next(5)
  expect parse(each("look", "l")) == :look
  expect parse(each("help", "?")) == :help
  expect parse("study pencils") == :study(:good(:pencil))
  expect parse("study Nib") == :study(:robot(:nib))
  expect parse("quit") == :quit
}

test "a count may have a comma, as a price may" {
  expect parse("buy 1,000 pencils") == :buy_wholesale(:pencil, 1000)
}

test "any count can be typed as the game prints it, or without its commas" (count: Count) {
  typed = each(count.with_commas(), "{count}")
  expect parse("buy {typed} pencils") == :buy_wholesale(:pencil, count)
  expect parse("buy {typed} from nib") == :buy_from(:nib, count)
  expect parse("keep {typed} pencils") == :keep(:pencil, count)
  expect parse("next {typed}") == :next(count)
}

test "a mistake is named" {
  expect parse(each("", "dance", "look please")) fails :unknown_command
  expect parse(each("buy", "buy pencil 10", "buy -1 pencils")) fails :buy_usage
  expect parse(
    each("buy 0 pencils", "buy 1.5 pencils", "buy -1 from nib", "buy 99999999999999999999 pencils")
  ) fails :bad_count
  expect parse(each("buy 1,5 pencils", "buy 0,005 pencils", "buy +1 from nib")) fails :bad_count
  expect parse(each("buy 1 pony", "price pony 1", "unlist pony")) fails :unknown_good
  expect parse(each("study", "study nib hard")) fails :study_usage
  expect parse("buy 1 from bob") fails :unknown_robot
  expect parse("study bob") fails :unknown_name
  expect parse(each("price pencil 0", "price pencil 1.001")) fails :bad_price
  expect parse(each("price pencil", "unlist")) fails :price_usage
}

test "a mistake in a run of days is named" {
  expect parse(each("next please", "next 0", "n -1", "next 1.5", "next 1,5")) fails :bad_days
  expect parse("next 5 days") fails :next_usage
}

test "a mistake in a standing order is named" {
  expect parse(each("keep", "keep pencils", "keep pencils 7", "keep -1 pencils")) fails :keep_usage
  expect parse(
    each("keep 1.5 pencils", "keep 1,5 pencils", "keep 99999999999999999999 pencils")
  ) fails :bad_level
  expect parse("keep 1 pony") fails :unknown_good
}

test "the advice names every good" {
  expect Mistake.unknown_good.advice.contains(each(Good.all).name)
}
