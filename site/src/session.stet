// The game that's being played on this page.
import ./rules/dawn { Dawn }
import ./rules/game { Game }

pub var game = Game(Dawn.first())
