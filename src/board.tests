test "losing three quarters of a price is a crash" {
  expect [change(none, 1), change(4, 4), change(4, 4.01), change(4, 1.01), change(4, 1)]
    == ["new", "", "up", "down", "CRASH"]
}

test "the board has today's prices, cheapest first, and each seller's own stock" {
  var game = Game(1)
  game.buy_wholesale(:pencil, 6)
  game.buy_wholesale(:ruler, 1)
  game.set_price(:pencil, 2.40)
  _ = game.play_day()
  expect board(game) == """
    GOOD (wholesale)  SELLER    STARS    PRICE  CHANGE  STOCK
    pencil ($0.50)    You       ****     $2.40     new      5
                      Tally     ***      $2.50            400
                      Octavo    ***    $174.32              8
                      Legible   *****  $392.22      up      0
    eraser ($0.60)    Blotter   *****    $2.17   CRASH      0
                      Gumdrop   ***     $19.83      up      3
                      Margin    ***     $21.32              8
    notebook ($1.20)  Acme      ***    $146.11              8
                      Kraft     *****  $233.78              0
                      Doodle    *****  $327.29      up      0
    ruler ($0.90)     Jotter    ***      $3.66              3
                      Ream      ***      $3.98             12
                      Foolscap  *****    $4.94              0
    stapler ($2.00)   Cursive   ***      $1.05             15
                      Serif     *****    $1.60    down      0
                      Vellum    ***     $12.99      up     15
    Your stall: 5 pencils at $2.40, 1 ruler unlisted.
    Evening of day 1 of 30. You have $18.50.

    """
}
