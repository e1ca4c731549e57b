stet 55 sha384:26ddffcae810c9e652173bd82c143449b901fbec22662ef3d37be99e9c436ea6b13803723d2f2c6d0cbd96cded67af8a

// All that this program may access.
limits src/main.stet
  may listen on $--listen

  // A game's secrets leave it only through Game.finish.
  only src/game may use src/world.World.unseal, src/world.World.failure_day, src/world.World.health
  only src/session, src/policy may use src/game.Game.finish, src/game.Game.new
  only src/game may use src/world.World.new

  // The log is written by code that can't look into a session.
  only src/main, src/server may use Log, Console
