import ./market { Robot, Shop }
import ./pricing { Formula }

// Nib marks up the dearest listing by half, and the player lists on one day.
fn small_market() -> Market {
  shop = Shop { seller: :nib, stars: 5, shelf: 0, starting_cash: 0 }
  var market = Market(:ruler, [
    Robot { shop: Shop { ..shop, seller: :ream }, formula: Formula { watch: :nobody, home: 2.00 } },
    Robot { shop, formula: Formula { watch: :dearest, rate: 1.5, home: 1.00 } },
  ])
  market.post(:fixed(1000.00))
  market.post(none)
  market
}

test "a history has every listing" {
  expect price_history(small_market()) == """
    Every listing of rulers so far:
    DAY        You        Nib   Ream
    -10          -      $3.00  $2.00
     -9  $1,000.00      $3.00  $2.00
     -8          -  $1,500.00  $2.00

    """
}

test "the column that a robot watches is the steady one" {
  expect robot_ratios(small_market(), :nib) == """
    Nib's price, as a multiple of others' from the day before. Look for a steady column.
    DAY      PRICE     You      Ream  cheapest  dearest
     -9      $3.00       -    x1.500    x1.500   x1.500
     -8  $1,500.00  x1.500  x750.000  x750.000   x1.500

    """
}

test "a robot's study has its last ten days, and only the rivals that it could have seen in them" {
  var market = small_market()
  for _ in 0..9 { market.post(none) }
  expect robot_ratios(market, :nib).lines()[1].contains("You")

  market.post(:fixed(5.00))
  rows =
    robot_ratios(market, :nib).lines()[1..].map(line => line.words().list().map(word => Text(word)))
  expect rows[0] == ["DAY", "PRICE", "Ream", "cheapest", "dearest"]
  expect rows[1..].map(row => row[0]) == List.filled_by(10, at => "{at - 7}")
}
