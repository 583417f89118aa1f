stet 56 sha384:658c0ceddce032c2ec93ad0d6c2df790ca35b82e3f3ce2910de0543e517042ed50e513aa28f6096ac7d51be6bb79e9c1

// The sites that the page may load from or send to. It checks each address against this as it runs (stet doc NEEDS, Pages).
limits site
  may connect to self
  // Nothing may get round a Game's secrecy by dealing the tower again, or by playing on a copy.
  only site/src/state/session may use site/src/rules/puzzle.Puzzle.deal
  only site/src/state/moves may use site/src/rules/game.Game.listen, site/src/rules/game.Game.call, site/src/rules/game.Game.give_up

ui site/
