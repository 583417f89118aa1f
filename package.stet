stet 56 sha384:658c0ceddce032c2ec93ad0d6c2df790ca35b82e3f3ce2910de0543e517042ed50e513aa28f6096ac7d51be6bb79e9c1

// The sites that the page may load from or send to. It checks each address against this as it runs (stet doc NEEDS, Pages).
limits site
  may connect to self
  // Nothing may get round a Game's secrecy by dealing the tower again, or by playing on a copy.
  only site/src/state/session may use site/src/rules/puzzle.Puzzle.deal
  only site/src/state/moves may use site/src/rules/game.Game.listen, site/src/rules/game.Game.call, site/src/rules/game.Game.give_up
  // Nor by comparing it with a game in a guessed tower. Only a move may change it.
  only site/src/rules/journal may use site/src/rules/game.Game.restored
  only site/src/state/session may use site/src/rules/journal.Visit.resume
  only site/src/state/moves may use site/src/state/session.change_game
  // Add a new method to this list only once rules/secrecy.stet covers it.
  only site/src/rules/game may use site/src/rules/game.stet except site/src/rules/game.Game.revealed_tower, site/src/rules/game.Game.known_strength, site/src/rules/game.Game.log, site/src/rules/game.Game.clues_in, site/src/rules/game.Game.wrong_calls, site/src/rules/game.Game.clues, site/src/rules/game.Game.has_heard, site/src/rules/game.Game.is_free, site/src/rules/game.Game.first_unheard_beat, site/src/rules/game.Game.candles_left, site/src/rules/game.Game.can_hear_more, site/src/rules/game.Game.calls_left, site/src/rules/game.Game.is_won, site/src/rules/game.Game.is_over, site/src/rules/game.Game.reason_to_spare, site/src/rules/game.Game.has_earned, site/src/rules/game.Game.stars, site/src/rules/game.Game.listen, site/src/rules/game.Game.call, site/src/rules/game.Game.give_up, site/src/rules/game.Game.restored

ui site/
