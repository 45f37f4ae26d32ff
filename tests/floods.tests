// Mail that never lets up, in a directory that has too few places for it. Time stands still, so
// only making room can free a place.
import random
import sleepers { Directory, Options, Order, Outcome, Turn }

// The number is how many more calls deep a turn may go.
type Message = noise(Int) | probe

test "no mail waits for a place forever, whatever other mail comes and whatever is pinned" (
  seed: u64,
) {
  var rng = random.new(seed)
  limit = 1 + rng.below(4)
  crowd = limit + rng.below(4)
  now = MonotonicTime.distant_past()
  var directory = Directory<Int, Message>.new(Options { loaded_limit: limit })
  var running = List<(Turn<Int>, Message)>(), probes_run = 0
  for address in 0..crowd { directory.send(address, :noise(3)) }

  // Pins may take none of the places, some or all.
  for address in 0..each(0..=crowd) { directory.pin(address) }

  // One probe is under way at a time, to an entity that nothing else is sent to.
  directory.send(crowd, :probe)

  // Mailboxes grow, and each load takes longer to work off. So the wait is bounded in places given,
  // and the steps only from one place to the next.
  var places_left = 3 * (limit + 1) * (crowd + 1), steps_left = 5000
  while places_left >= 0 and steps_left > 0 {
    steps_left -= 1
    match directory.next_order(now) {
      some(:load(load)) => {
        places_left -= 1
        steps_left = 5000
        directory.loaded(load)
      }
      some(:save(save)) => directory.saved(save)
      some(:run(turn, message)) => running.push((turn, message))
      some(:resume(turn, _)) => {
        directory.send(turn.address, :noise(0))
        directory.finish(turn, :changed, now)
      }
      some(:unload(_) | :hand_back(_)) => {}
      none => {
        expect not running.is_empty()
        (turn, message) = running.swap_remove(rng.below(running.size))
        if message is :probe {
          probes_run += 1
          if probes_run == 3 { return }
          directory.send(crowd + probes_run, :probe)
          directory.finish(turn, :changed, now)
        } else if message is :noise(depth) and depth > 0 and rng.below(3) > 0 {
          directory.call(turn, rng.below(crowd), :noise(depth - 1))
        } else {
          directory.send(turn.address, :noise(3))
          directory.finish(turn, :changed, now)
        }
      }
    }

    expect directory.places_held() <= limit
  }

  panic("probe {probes_run} was never run")
}

// What a caller does to pins around each report: to its entity's, or to those of all the others.
type Habit = nothing | pin | unpin | pin_others | unpin_others | toss_a_coin

type Flood {
  rng: random.Rng,
  directory: Directory<Int, Message>,
  crowd: Int,
  outcome: Outcome,
  // For loads, saves and turns, what's done just before a report, and once its orders are taken.
  habits: List<(Habit, Habit)>,
  pending: Deque<Order<Int, Message>> = Deque(),
}

fn Flood.follow(edit self, habit: Habit, address: Int) {
  for each_one in 0..@crowd {
    match (habit, each_one == address) {
      (:pin, true) | (:pin_others, false) => @directory.pin(each_one)
      (:unpin, true) | (:unpin_others, false) => @directory.unpin(each_one)
      (:toss_a_coin, _) if @rng.below(2) == 0 => @directory.pin(each_one)
      (:toss_a_coin, _) => @directory.unpin(each_one)
      else => {}
    }

    @take_orders()
  }
}

fn Flood.take_orders(edit self) {
  while @directory.next_order(MonotonicTime.distant_past()) is some(order) {
    if order is not :unload(_) | :hand_back(_) { @pending.push_back(order) }
  }
}

// Reports on the oldest order, and returns whether that ran the probe.
fn Flood.report(edit self, makes_calls: Bool) -> Bool {
  order = @pending.pop_front() else panic("the directory is stuck")
  (address, (before, after)) = match order {
    :load(load) => (load.address, @habits[0])
    :save(save) => (save.address, @habits[1])
    :run(turn, _) | :resume(turn, _) => (turn.address, @habits[2])
    else => panic("it needs no report")
  }

  // Each sent message is replaced, so an entity always has mail, but its backlog doesn't grow.
  if order is :run(_, :noise(2)) { @directory.send(address, :noise(2)) }
  @follow(before, address)
  match order {
    :load(load) => @directory.loaded(load)
    :save(save) => @directory.saved(save)
    :run(turn, :noise(depth)) if makes_calls and depth > 0 and @rng.below(2) == 0 => {
      @directory.call(turn, @rng.below(@crowd), :noise(depth - 1))
    }
    :run(turn, _) | :resume(turn, _) => {
      @directory.finish(turn, @outcome, MonotonicTime.distant_past())
    }
    else => {}
  }

  @take_orders()
  @follow(after, address)
  order is :run(_, :probe)
}

test "no mail waits for a place forever, whenever addresses are pinned and unpinned" (seed: u64) {
  var rng = random.new(seed)
  limit = 1 + rng.below(4)
  crowd = limit + rng.below(3)
  habits = List.filled_by(3, _ => (Habit.all[rng.below(6)], Habit.all[rng.below(6)]))
  var flood = Flood {
    rng,
    directory: Directory.new(Options { loaded_limit: limit }),
    crowd,
    outcome: each(Outcome.all),
    habits,
  }

  makes_calls = each(false, true)
  for address in 0..crowd { flood.directory.send(address, :noise(2)) }
  for probe in crowd..crowd + 3 {
    if flood.rng.below(2) == 0 { flood.directory.pin(probe) }
    flood.directory.send(probe, :probe)
    flood.take_orders()

    var reports = 0
    while not flood.report(makes_calls) {
      reports += 1
      expect reports < 2000
    }
  }
}
