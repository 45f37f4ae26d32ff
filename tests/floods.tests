// Mail that never lets up, in a directory that has too few places for it. Time stands still, so
// only making room can free a place.
import random
import sleepers { Outcome, Turn }
import /test/helpers/server { Server, needs_report }

// Any other message is noise, whose number is how many more calls deep its turn may go.
const probe = -1

fn flooded_server(limit: Int, outcome: Outcome) -> Server {
  Server { ..Server.with_limit(limit), outcome, hand_backs: :dropped }
}

test "no mail waits for a place forever, whatever other mail comes and whatever is pinned" (
  seed: u64,
) {
  var rng = random.new(seed)
  limit = 1 + rng.below(4)
  crowd = limit + rng.below(4)
  var server = flooded_server(limit, :changed)
  var running = List<(Turn<Int>, Int)>(), probes_run = 0
  for address in 0..crowd { server.directory.send(address, 3) }

  // Pins may take none of the places, some or all.
  for address in 0..each(0..=crowd) { server.directory.pin(address) }

  // One probe is under way at a time, to an entity that nothing else is sent to.
  server.directory.send(crowd, probe)

  // Mailboxes grow, and each load takes longer to work off. So the wait is bounded in places given,
  // and the steps only from one place to the next.
  var places_left = 3 * (limit + 1) * (crowd + 1), steps_left = 5000
  while places_left >= 0 and steps_left > 0 {
    steps_left -= 1
    match server.next_order() {
      some(:run(turn, message)) => running.push((turn, message))
      some(order) => {
        if order is :load(_) {
          places_left -= 1
          steps_left = 5000
        }

        if order is :resume(turn, _) { server.directory.send(turn.address, 0) }
        server.carry_out(order)
      }
      none => {
        expect not running.is_empty()
        (turn, message) = running.swap_remove(rng.below(running.size))
        if message == probe {
          probes_run += 1
          if probes_run == 3 { return }
          server.directory.send(crowd + probes_run, probe)
          server.finish(turn)
        } else if message > 0 and rng.below(3) > 0 {
          server.directory.call(turn, rng.below(crowd), message - 1)
        } else {
          server.directory.send(turn.address, 3)
          server.finish(turn)
        }
      }
    }

    expect server.directory.places_held() <= limit
  }

  panic("probe {probes_run} was never run")
}

// What a caller does to pins around each report: to its entity's, or to those of all the others.
type Habit = nothing | pin | unpin | pin_others | unpin_others | toss_a_coin

type Flood {
  rng: random.Rng,
  server: Server,
  crowd: Int,
  // For loads, saves and turns, what's done just before a report, and once its orders are taken.
  habits: List<(Habit, Habit)>,
}

fn Flood.follow(edit self, habit: Habit, address: Int) {
  for each_one in 0..@crowd {
    match (habit, each_one == address) {
      (:pin, true) | (:pin_others, false) => @server.directory.pin(each_one)
      (:unpin, true) | (:unpin_others, false) => @server.directory.unpin(each_one)
      (:toss_a_coin, _) if @rng.below(2) == 0 => @server.directory.pin(each_one)
      (:toss_a_coin, _) => @server.directory.unpin(each_one)
      else => {}
    }

    @take_orders()
  }
}

fn Flood.take_orders(edit self) { @server.take_orders(is_left_pending: needs_report) }

// Reports on the oldest order, and returns whether that ran the probe.
fn Flood.report(edit self, makes_calls: Bool) -> Bool {
  order = @server.pending.pop_front() else panic("the directory is stuck")
  (address, (before, after)) = match order {
    :load(load) => (load.address, @habits[0])
    :save(save) => (save.address, @habits[1])
    :run(turn, _) | :resume(turn, _) => (turn.address, @habits[2])
    else => panic("it needs no report")
  }

  // Each sent message is replaced, so an entity always has mail, but its backlog doesn't grow.
  if order is :run(_, 2) { @server.directory.send(address, 2) }
  @follow(before, address)
  match order {
    :run(turn, depth) if makes_calls and depth > 0 and @rng.below(2) == 0 => {
      @server.directory.call(turn, @rng.below(@crowd), depth - 1)
    }
    :run(turn, _) => @server.finish(turn)
    else => @server.carry_out(order)
  }

  @take_orders()
  @follow(after, address)
  order is :run(_, message) and message == probe
}

test "no mail waits for a place forever, whenever addresses are pinned and unpinned" (seed: u64) {
  var rng = random.new(seed)
  limit = 1 + rng.below(4)
  crowd = limit + rng.below(3)
  habits = List.filled_by(3, _ => (Habit.all[rng.below(6)], Habit.all[rng.below(6)]))
  var flood = Flood { rng, server: flooded_server(limit, each(Outcome.all)), crowd, habits }

  makes_calls = each(false, true)
  for address in 0..crowd { flood.server.directory.send(address, 2) }
  for address in crowd..crowd + 3 {
    if flood.rng.below(2) == 0 { flood.server.directory.pin(address) }
    flood.server.directory.send(address, probe)
    flood.take_orders()

    var reports = 0
    while not flood.report(makes_calls) {
      reports += 1
      expect reports < 2000
    }
  }
}
