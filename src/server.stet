// The event loop. It splits each connection's bytes into lines, and sends back the session's
// replies. Each round answers at most one line for each player, so a flood of commands from one
// doesn't hold up the rest.
import conns { Conns }
import net
import streams { LineReader }
import tasks
import ./log
import ./session { Reply, Session }

const max_line_bytes = 1024
const shutdown_timeout = 3s

const limits = conns.Limits {
  max_unsent_bytes: 64 << 10,
  max_connections: 1000,
  idle_timeout: 2h,  // A game ends with its connection, so this has to outlast a lunch break.
  write_timeout: 60s,
}

type PlayerId = Int

type Player {
  session: Session,
  lines: LineReader = LineReader.new(max_line_bytes),
  received: List<u8> = [],
  has_finished_sending: Bool = false,
  held_reply: Reply? = none,  // A reply that the connection couldn't take yet.
}
  // A report is followed by no game, and no goodbye, until it has been sent.
  claim if @held_reply is some(reply) and reply.milestone is some(:finished(_)) {
    not @session.is_playing() and not reply.is_last
  }

type Server {
  connections: Conns<PlayerId> = Conns.new(limits),
  players: Map<PlayerId, Player> = Map(),
  ready: Set<PlayerId> = Set(),  // The players who may have a line to answer.
  last_id: PlayerId = 0,
}
  claim every id, _ in @players { id <= @last_id }  // So a newcomer can't take over a game.

// Every other player still has the same game, and the same lines waiting.
spec fn affects_only(
  id: PlayerId,
  before: Map<PlayerId, Player>,
  after: Map<PlayerId, Player>,
) -> Bool {
  every other: PlayerId {
    other == id or identical(after.get(other), before.get(other))
  }
}

// The log has the first line of this player's game, and is still owed the second.
spec fn is_owed_a_line(players: Map<PlayerId, Player>, id: PlayerId) -> Bool {
  players.get(id) is some(player)
    and (player.session.is_playing() or player.held_reply?.milestone is some(:finished(_)))
}

// A paused connection has no idle timeout, and doesn't report its end. So a player must be due
// another turn, or be waiting for room to send, or be read from, or else nothing would wake them.
spec fn will_be_heard_from(server: Server, id: PlayerId) -> Bool {
  server.ready.has(id)
    or last Conns<PlayerId>.send(_, id, _) returned :full
    or last Conns<PlayerId>.pause(_, id, is_paused) returned _ and not is_paused
}

// Whose event this is. A newcomer gets the next id.
spec fn owner_of(event: conns.Event<PlayerId>, last_id: PlayerId) -> PlayerId {
  match event {
    :accepted(_, _) => last_id + 1
    :data(id, _) | :read_closed(id) | :writable(id) | :closed(id, _) => id
  }
}

// Serves players until the task is canceled.
pub fn run(listener: net.Conn) {
  var server = Server {}
  while tasks.yield_now() {
    patience = if server.ready.is_empty() { forever } else { 0s }
    tasks.limit_waits(patience, () => server.connections.wait_and_accept([listener.id()]))
    while server.connections.next() is some(event) { server.handle(take event) }
    for id in replace(edit server.ready, Set()) { server.take_turn(id) }
  }

  tasks.uncanceled(shutdown_timeout, () => server.shut_down())
}

fn Server.handle(edit self, take event: conns.Event<PlayerId>) {
  spec owner = owner_of(old event, old @last_id)
  claim affects_only(owner, old @players, @players)
  claim if old event is :closed(id, _) { not @players.has(id) }

  // A game ends with its connection, so it leaves the other connections alone as well.
  claim before Conns<PlayerId>.send(_, to, _) { to == owner }
  claim before Conns<PlayerId>.pause(_, paused, _) { paused == owner }
  claim before Conns<PlayerId>.close(_, closed) {
    closed == owner and last Conns<PlayerId>.send returned :closed
  }

  // No event strands a player, or costs anyone a turn.
  claim Conns<PlayerId>.pause never called or will_be_heard_from(self, owner)
  claim if old event is :writable(_) { will_be_heard_from(self, owner) }
  claim @ready.has_all(old @ready)

  // No event starts a game, and one that ends a game logs its second line, once.
  spec was_owed = is_owed_a_line(old @players, owner)
  claim log.game.calls.size == Int(was_owed != is_owed_a_line(@players, owner))
  claim before log.game(whose, line) { whose == owner and was_owed and line is :abandoned(_, _) }

  match take event {
    :accepted(connection, _) => @welcome(take connection)
    :data(id, bytes) => {
      edit player = @players.get(id) else return
      player.received.extend(bytes)

      // Nothing more is read until these lines are answered, which bounds a player's memory.
      @connections.pause(id, true)
      @ready.add(id)
    }
    :read_closed(id) => {
      edit player = @players.get(id) else return
      player.has_finished_sending = true
      @ready.add(id)
    }
    :writable(id) => @ready.add(id)
    :closed(id, reason) => {
      @remove_player(id)
      log.left(id, reason)
    }
  }
}

fn Server.welcome(edit self, take connection: net.Conn) {
  claim @last_id == old @last_id + 1 and affects_only(@last_id, old @players, @players)
  claim log.game never called and not is_owed_a_line(@players, @last_id)
  claim Conns<PlayerId>.pause never called or will_be_heard_from(self, @last_id)

  @last_id += 1
  id = @last_id
  if not @connections.add(id, take connection) { return }
  log.joined(id)
  @players[id] = Player { session: Session.new() }
  @send(id, session.greeting())
}

fn Server.take_turn(edit self, id: PlayerId) {
  claim affects_only(id, old @players, @players)

  // It answers one line at most, and sends to, pauses or hangs up on nobody else.
  claim Session.answer.calls.size <= 1
  claim before Conns<PlayerId>.send(_, to, _) { to == id }
  claim before Conns<PlayerId>.pause(_, paused, _) { paused == id }
  claim before Conns<PlayerId>.close(_, closed) { closed == id }

  // No turn strands a player, and one who's dropped gives up the connection's place.
  claim if (old @players).has(id) { will_be_heard_from(self, id) }
  claim if (old @players).has(id) and not @players.has(id) { Conns<PlayerId>.close called }
  claim @ready.has_all(old @ready)

  // A player's first and second lines take turns in the log, and none is left out.
  spec was_owed = is_owed_a_line(old @players, id)
  claim before log.game(whose, line) {
    whose == id and (line is :started(_)) == (not was_owed and log.game never called)
  }

  // A game gets both in one turn if its player turns out to have gone as it starts.
  claim if not @players.has(id)
      and any Session.answer(_, _) returned reply { reply.milestone is some(:started(_)) } {
    log.game.calls.size == 2
  } else {
    log.game.calls.size == Int(was_owed != is_owed_a_line(@players, id))
  }

  // A game is logged as finished only once the connection has taken a reply.
  claim before log.game(_, line) {
    line is not :finished(_) or last Conns<PlayerId>.send returned :queued
  }

  edit player = @players.get(id) else return
  if player.held_reply.take() is some(reply) {
    @send(id, reply)
  } else if player.answer_next_line() is some(reply) {
    // A game starts at once, but isn't logged as finished until `send` has passed its report on.
    if reply.milestone is some(:started(seed)) { log.game(id, :started(seed)) }
    @send(id, reply)
  } else if player.has_finished_sending {
    @hang_up(id)
  } else {
    @connections.pause(id, false)
  }
}

// Returns none if every whole line has been answered.
fn Player.answer_next_line(edit self) -> Reply? {
  proved require @held_reply is none

  has_line = @lines.next_from_buffer(edit @received, @has_finished_sending) catch _ {
    return @session.refuse("That line is too long.")
  }

  if has_line { @session.answer(@lines.line().utf8_lossy()) } else { none }
}

fn Server.send(edit self, id: PlayerId, take reply: Reply) {
  proved require if reply.milestone is some(:finished(_)) {
    not reply.is_last and not is_owed_a_line(@players, id)
  }

  sent = @connections.send(id, reply.text)
  if sent is :queued {
    if reply.milestone is some(:finished(outcome)) { log.game(id, :finished(outcome)) }
    if reply.is_last { @hang_up(id) } else { @ready.add(id) }
    return
  }

  // It's held even for a player who has gone. If it's a report, the session no longer has the game,
  // so `remove_player` needs the reply to log that game as abandoned.
  if edit @players.get(id) is some(player) { player.held_reply = reply }

  // The player has gone, and no event would say so while the connection is paused.
  if sent is :closed { @hang_up(id) }
}

fn Server.hang_up(edit self, id: PlayerId) {
  @remove_player(id)
  @connections.pause(id, false)  // A clean close has to see the peer's.
  @connections.close(id)
}

// Every way of leaving comes through here, so no game goes without its second line in the log.
fn Server.remove_player(edit self, id: PlayerId) {
  claim not @players.has(id) and affects_only(id, old @players, @players)
  claim log.game.calls.size == Int(is_owed_a_line(old @players, id))
  claim before log.game(whose, line) { whose == id and line is :abandoned(_, _) }

  player = @players.swap_remove(id) else return
  if player.held_reply?.milestone is some(:finished(unsent)) {
    log.game(id, :abandoned(unsent.seed, unsent.day))
  } else if player.session.abandon() is some(milestone) {
    log.game(id, milestone)
  }
}

fn Server.shut_down(edit self) {
  for id in @players.keys() {
    _ = @connections.send(id, "The server is shutting down.\n")
    @hang_up(id)
  }

  while not @connections.is_empty() and not tasks.is_canceled() {
    @connections.wait()
    while @connections.next() is some(event) { @handle(take event) }
  }
}
