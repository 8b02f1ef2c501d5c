// Plays a run of days, for `next`.
import ./board { board }
import ./game { Count, Game }
import ./news { news }

// Returns each day's news, and the last day's board.
pub fn play_days(edit game: Game, days: Count) -> Text {
  // It never plays more days than were asked for, or goes on past one that needs the player.
  claim old game.day < game.day <= old game.day + days
  claim before Game.play_day(_) {
    not Game.needs_attention returned true
      and Game.needs_attention.calls.size == Game.play_day.calls.size
  }

  // Nothing else cuts it short, but the end of the season.
  claim game.day == old game.day + days or game.is_over() or Game.needs_attention returned true

  var text = "", notice = ""
  for played in 1..=days {
    tradings = game.play_day()
    text.add(news(game, tradings))
    if game.is_over() { break }
    if played < days and game.needs_attention(tradings) {
      notice = "Stopped after {played} of {days.with_commas()} days.\n"
      break
    }
  }

  "{text}\n{notice}{board(game)}"
}
