// The game that's on the page, and everything that the player can do to it.
import router
import ./choice { Choice }
import ./game { Game }

pub var chosen = Choice.from_code(router.query("sky") else "") else Choice.level(1)
pub var attempt = Game(@chosen.puzzle())
