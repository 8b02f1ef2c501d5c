stet 55 sha384:26ddffcae810c9e652173bd82c143449b901fbec22662ef3d37be99e9c436ea6b13803723d2f2c6d0cbd96cded67af8a

// All that this program may access. If its code needs more, stet check says what to add.
limits src/main.stet
  may run nothing
  // The formulas stay hidden until the season is over.
  only src/bubbles may use src/market.Market.cause
  only src/report may use src/market.Market.revealed_robots
  // No screen may run a copy of the game ahead, to see tomorrow's prices.
  only src/game may use src/market.Market.post
  only src/runs may use src/game.Game.play_day
  only src/session may use src/runs.play_days
  // Starting cash is only handed out by the game, which is proved to do that before day 1 alone.
  only src/game may use src/ledger.Ledger.invest
  // Shoppers' money only comes in through the code that's proved to keep to their budgets.
  only src/trading may use src/ledger.Ledger.sell
