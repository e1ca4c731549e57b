// However much the server is asked to do, it answers every line and holds no other player up.
import net
import tasks
import ./harness { check, connect, converse, ends_within, finish, read_to_end, with_server }

const final_score = "\nScore: "
const early_end = "\nNo score: "

// Fills the stock whenever it can, and swaps every spare in on the day that it arrives.
fn play_largest_game() {
  day = "swap 101 102 103\n".repeat(100) + "order a 99\norder b 99\norder c 99\nhistory\nwait\n"
  replies = converse("new 1\n" + day.repeat(120))
  check(replies.count("Delivered: 99 of batch A") == 39, "batch A is delivered every three days")
  check(replies.count("\n[") == 2 + 120 * day.count("\n"), "every line is answered")
  check(replies.contains(final_score), "the largest game is scored")
}

// These plans swap every drive daily while there are spares, so the waits have the most to tell.
fn play_busiest_plans() {
  plans = "plan a 1 8\nplan b 1 8\nplan c 1 8\n"
  round = "order a 80\norder b 80\norder c 80\nwait 120\n"
  replies = converse("new 1\n" + plans + round.repeat(120))
  count = replies.cut_text("\nearly swaps").1?.words().get(1) else panic("the game ends")
  check(count.to_int() == replies.count("pulled working"), "every early swap is told")
  check(replies.count("Plan: Bay ") > 1000, "the plans are kept busy")
  check(replies.count("\n[") == 5 + 120 * round.count("\n"), "every line is answered")
}

// Ending is the slowest command. If the flood's lines were answered first, they'd all be done by
// the time that the other player got a reply.
fn play_beside_a_flood() {
  flooder = connect()
  flooder.add("new 1\nend\n".repeat(3000))
  Net.shutdown(flooder)
  _ = flooder.next()

  (flood_done, player_done) = tasks.all(
    () => {
      check(read_to_end(flooder).count(early_end) > 2900, "the flood is answered")
      Clock.monotonic()
    },
    () => {
      check(converse("new\nwait\nend").contains(early_end), "a newcomer can play")
      Clock.monotonic()
    },
  )

  check(player_done < flood_done, "a newcomer doesn't wait for the flood")
}

// If the server kept reading from a player who takes no replies, that one could fill its memory.
fn send_without_reading() {
  flooder = connect()
  megabyte = "help\n".repeat(200_000)
  is_all_sent = ends_within(2s, () => {
    for _ in 0..200 { flooder.add(megabyte) }
  })

  check(not is_all_sent, "the server stops reading")
  check(converse("new\nend").contains(early_end), "others can still play")
}

fn play_with_a_full_house() {
  var players = List<net.Conn>()
  for _ in 0..1000 { players.push(connect()) }
  for player in players { player.add("new 7\n") }
  latecomer = connect()
  check(not ends_within(500ms, () => { _ = latecomer.next() }), "a newcomer waits for a place")

  commands = "wait 120\n".repeat(120)
  expected = finish(players[0], commands)
  check(finish(latecomer, "new 7\n" + commands) == expected, "a newcomer gets a place that's freed")
  check(expected.contains(final_score), "a game that's left alone ends")
  for player in players[1..] {
    check(finish(player, commands) == expected, "a seed replays")
  }
}

// Each visit logs two lines, and a pipe is full after about 1,400 visits.
fn play_while_the_log_is_stuck() {
  player = connect()
  player.add("new 42\n")
  for _ in 0..3000 {
    check(ends_within(10s, () => { _ = converse("") }), "a stuck log holds no visitor up")
  }

  // These games log more than the 1 MB that's kept.
  games = converse("new {Int.max_value()}\nend\n".repeat(10_000))
  check(games.count(early_end) == 10_000, "a stuck log holds no game up")

  commands = "wait 30\nend\n"
  check(finish(player, commands) == converse("new 42\n" + commands), "a game goes on")
}

fn main() {
  with_server(log: :default, () => {
    play_largest_game()
    play_busiest_plans()
    play_beside_a_flood()
    play_with_a_full_house()
    send_without_reading()
  })

  with_server(log: :pipe, play_while_the_log_is_stuck)
}
