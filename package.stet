stet 55 sha384:26ddffcae810c9e652173bd82c143449b901fbec22662ef3d37be99e9c436ea6b13803723d2f2c6d0cbd96cded67af8a

// All that this program may access.
limits src/main.stet
  may listen on $--listen

  // A game's secrets leave it only through Game.finish.
  only src/game may use src/world.World.unseal, src/world.World.failure_day, src/world.World.health
  only src/session, src/policy may use src/game.Game.finish, src/game.Game.new
  only src/session may use src/game.Game.with_secret_seed
  only src/game may use src/world.World.new, src/world.World.with_secret_seed, src/world.World.first_drive

  // Any other function of the world's could be a new way past the seal, so it has to be listed here.
  only src/world may use src/world.stet except src/world.World.unseal, src/world.World.failure_day, src/world.World.health, src/world.World.new, src/world.World.with_secret_seed, src/world.World.first_drive, src/world.Drive.age, src/world.Curve.shape, src/world.Curve.cumulative_hazard

  // No other module can repeat a world's draws from its seed.
  only src/world may use random

  // The log is written by code that can't look into a session, and no session can call it.
  only src/main, src/log may use Console, Log except LogLine
  only src/main, src/log, src/score may use LogLine
  only src/server, src/session may use src/session.stet
  only src/server, src/log may use src/log.stet

  // These could cut a player off or stall one, and the claims in src/server.stet don't watch them.
  nobody may use conns.Conns.abort, conns.Conns.shutdown, conns.Conns.set_max_unsent
