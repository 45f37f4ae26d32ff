// A caller that has many loads, turns and saves under way at once, and ends them in any order.
// Every order is compared with the model. Apart from that, the caller keeps real instances and
// storage, so that a mistake which the model shares would still show up as a lost change.
import random
import sleepers { Directory, Load, Options, Order, Outcome, Save, StaleTicket, Turn, TurnId }
import ./model { Letter, Model, Owed }

type Job = load(Load<Int>) | turn(Turn<Int>, Int) | save(Save<Int>)

type OpenTurn { address: Int, message: Int }

// Something that the caller could have been told to do: an entity's order, or a message's return.
type Debt = order(Int, Owed) | hand_back(Int)

type World {
  rng: random.Rng,
  directory: Directory<Int, Int>,
  model: Model,
  loaded_limit: Int?,
  // How often the caller pins or unpins, and how many in four of those are pins.
  pin_rate: Int,
  pin_share: Int,
  now: MonotonicTime = MonotonicTime.distant_past() + 1h,
  jobs: List<Job> = [],
  ended_jobs: List<Job> = [],
  // Each turn that has begun and not finished.
  open_turns: Map<TurnId, OpenTurn> = Map(),
  // An entity's state is the number of turns that have changed it.
  instances: Map<Int, Int> = Map(),
  storage: List<Int>,
  changes_made: List<Int>,
  // For each message, how often it has been delivered or handed back.
  arrivals: List<Int> = [],
  // For each debt that's due, how many more orders may go ahead of it.
  patience: Map<Debt, Int> = Map(),
  // Whether the caller answers each hand-back with more mail.
  is_resending: Bool = false,
  seen: Set<Text> = Set(),
}

fn World.new(seed: u64, has_limit: Bool, has_pins: Bool) -> World {
  var rng = random.new(seed)
  entities = 1 + rng.below(10)
  options = Options {
    idle_after: 1s * rng.below(8),
    save_after: 1s * rng.below(12),
    retry_after: 1s * (1 + rng.below(4)),
    mailbox_limit: if rng.below(3) == 0 { 1 + rng.below(3) } else { none },
    loaded_limit: if has_limit { 1 + rng.below(entities) } else { none },
  }

  (pin_rate, pin_share) = if has_pins { (1 + rng.below(6), 1 + rng.below(3)) } else { (0, 0) }
  World {
    rng,
    pin_rate,
    pin_share,
    directory: Directory.new(options),
    model: Model.new(options, entities),
    loaded_limit: options.loaded_limit,
    storage: List.filled(entities, 0),
    changes_made: List.filled(entities, 0),
  }
}

// Takes one order, and returns false if there was none.
fn World.take_order(edit self) -> Bool {
  wait = @expected_wait()
  expect @directory.wait_time(@now) == wait
  @expect_nothing_put_off()
  order = @directory.next_order(@now)
  expect (order is not none) == (wait == 0s)
  if order is some(given) { @carry_out(given) }
  expect @directory.size() == @model.size()
  expect @directory.places_held() == @model.places_held()
  expect @directory.waiting_for_place() == @model.size() - @model.places_held()
  order is not none
}

// How long a debt waits may depend on the backlog that it found, but not on what came later. The
// backlog has a load, turn or return in line and up to two orders to retire each entity, and the
// two kinds may take turns.
fn World.expect_nothing_put_off(edit self) {
  var debts: List<Debt> = @model.returns.map(((letter, _)) => Debt.hand_back(letter.id))
  for address in 0..@storage.size {
    if @model.owed(address) is some((owed, time)) and time <= @now {
      debts.push(:order(address, owed))
    }
  }

  limit = 4 * @storage.size + 2 * @model.returns.size
  @patience = Map.of(debts, debt => (debt, (@patience.get(debt) else limit) - 1))
  expect @patience.all((_, orders_left) => orders_left >= 0)
}

fn World.expected_wait(self) -> Duration? {
  if not @model.returns.is_empty() { return 0s }
  var waits = List<Duration>()
  for address in 0..@storage.size {
    if @model.owed(address) is some((_, time)) { waits.push(max(time - @now, 0s)) }
  }

  waits.min()
}

fn World.carry_out(edit self, order: Order<Int, Int>) {
  match order {
    :load(load) => {
      @expect_owed(load.address, :load)
      expect not @instances.has(load.address)
      @instances[load.address] = @storage[load.address]
      if @loaded_limit is some(limit) { expect @instances.size <= limit }
      @jobs.push(:load(load))
    }
    :run(turn, id) => {
      @expect_owed(turn.address, :run(id))
      expect @instances[turn.address] == @changes_made[turn.address]
      if @has_open_turn(turn.address) { @seen.add("reentry") }
      @arrivals[id] += 1
      expect not @open_turns.has(turn.id)
      @open_turns[turn.id] = OpenTurn { address: turn.address, message: id }
      @jobs.push(:turn(turn, id))
    }
    :resume(turn, end) => {
      id = @open_turns[turn.id].message
      @expect_owed(turn.address, :resume(id, end))
      @jobs.push(:turn(turn, id))
    }
    :save(save) => {
      @expect_owed(save.address, :save)
      expect not @has_open_turn(save.address)
      @jobs.push(:save(save))
    }
    :unload(address) => {
      if @model.has_mail(address) { @expect_place_needed() }
      if @model.pin_holds(address) { @expect_pinned_place_needed() }
      if @model.is_pinned(address) and not @model.pin_holds(address) { @seen.add("late pin") }
      @expect_owed(address, :unload)
      expect not @has_open_turn(address)
      expect @instances.swap_remove(address) == @storage[address]
    }
    :hand_back(mail) => {
      (letter, reason) = @model.returns.remove(0)
      expect (mail.to, mail.message, mail.reason) == (letter.to, letter.id, reason)
      @arrivals[letter.id] += 1
      @seen.add(reason.name)
      if @is_resending { @send_letter() }
    }
  }
}

fn World.expect_owed(edit self, address: Int, order: Owed) {
  if order is :resume(id, _) {
    expect not @model.returns.any(((letter, _)) => letter.caller == id)
  }

  expect @model.owed(address) is some((owed, time)) and owed == order and time <= @now
  expect not @jobs.any(job => address_of(job) == address)
  @model.give(address, order)
  _ = @patience.swap_remove(:order(address, order))
}

// This goes by the caller's own instances, and not by whom the model has chosen.
fn World.expect_place_needed(edit self) {
  @seen.add("unload with mail")
  waiting = @model.size() - @instances.size
  expect @loaded_limit is some(limit) and waiting > limit - @instances.size
}

fn World.expect_pinned_place_needed(edit self) {
  @seen.add(
    if @instances.all((address, _) => @model.is_pinned(address)) {
      "all pinned"
    } else {
      "pinned or stuck"
    }
  )
  expect @loaded_limit == @instances.size and @model.size() > @instances.size
  expect @instances.all((address, _) => @model.is_pinned(address) or @has_open_turn(address))
}

fn address_of(job: Job) -> Int {
  match job {
    :load(load) => load.address
    :turn(turn, _) => turn.address
    :save(save) => save.address
  }
}

fn World.has_open_turn(self, address: Int) -> Bool {
  @open_turns.any((_, turn) => turn.address == address)
}

// Makes up a message, and tells the model of it.
fn World.write_letter(edit self, caller: Int?) -> Letter {
  letter = Letter { id: @arrivals.size, to: @rng.below(@storage.size), caller }
  if @jobs.any(job => job is :save(save) and save.address == letter.to) { @seen.add("mid-save") }
  @arrivals.push(0)
  @model.post(letter)
  letter
}

fn World.send_letter(edit self) {
  letter = @write_letter(none)
  @directory.send(letter.to, letter.id)
}

fn World.change_pin(edit self) {
  address = @rng.below(@storage.size)
  if @rng.below(4) < @pin_share {
    @directory.pin(address)
    @model.pin(address)
  } else {
    @directory.unpin(address)
    @model.unpin(address)
  }
}

// If all goes well, the job neither fails nor makes a call.
fn World.end_job(edit self, all_goes_well: Bool) {
  job = @jobs.swap_remove(@rng.below(@jobs.size))
  @ended_jobs.push(job)
  is_ok = all_goes_well or @rng.below(4) > 0
  match job {
    :load(load) => {
      @model.end_load(load.address, is_ok)
      if is_ok { @directory.loaded(load) } else { @directory.load_failed(load) }
      if not is_ok { _ = @instances.swap_remove(load.address) }
    }
    :save(save) => {
      @model.end_save(save.address, is_ok, @now)
      if is_ok { @directory.saved(save) } else { @directory.save_failed(save, @now) }
      if is_ok { @storage[save.address] = @instances[save.address] }
    }
    :turn(turn, id) if not all_goes_well and @rng.below(2) == 0 => {
      letter = @write_letter(id)
      @directory.call(turn, letter.to, letter.id)
    }
    :turn(turn, id) => {
      outcome: Outcome = if @rng.below(2) == 0 { :changed } else { :unchanged }
      if outcome is :changed {
        @instances[turn.address] += 1
        @changes_made[turn.address] += 1
      }

      _ = @open_turns.swap_remove(turn.id)
      caller = @directory.finish(turn, outcome, @now)
      expect caller.map(waiting => @open_turns[waiting.id].message)
        == @model.finish(id, outcome, @now)
    }
  }
}

// The model isn't told, so a stale report that changed anything would make the two disagree.
fn World.repeat_report(edit self) {
  job = copy @ended_jobs[@rng.below(@ended_jobs.size)]
  match job {
    :load(load) => {
      expect @directory.loaded(load) fails StaleTicket {}
      expect @directory.load_failed(load) fails StaleTicket {}
    }
    :save(save) => {
      expect @directory.saved(save) fails StaleTicket {}
      expect @directory.save_failed(save, @now) fails StaleTicket {}
    }
    :turn(turn, _) => {
      if @jobs.any(other => other is :turn(resumed, _) and resumed.id == turn.id) {
        @seen.add("repeat after a resume")
      }

      expect @directory.finish(turn, :changed, @now) fails StaleTicket {}
      expect @directory.call(turn, 0, -1) fails StaleTicket {}
    }
  }
}

// Each run has its own rate of mail, so that some are crowded and some are mostly asleep.
fn World.run(edit self, steps: Int) {
  mail_rate = 1 + @rng.below(12)
  @is_resending = @rng.below(2) == 0
  for _ in 0..steps {
    match @rng.below(90 + mail_rate + @pin_rate) {
      0..=39 => _ = @take_order()
      40..=74 => if not @jobs.is_empty() { @end_job(all_goes_well: false) }
      75..=84 => @now += 1s * @rng.below(4)
      85..=89 => if not @ended_jobs.is_empty() { @repeat_report() }
      roll if roll < 90 + mail_rate => @send_letter()
      else => @change_pin()
    }
  }
}

// With no more mail and no more failures, everything has to come to rest with nothing lost, and
// with only pinned entities left in memory.
fn World.settle(edit self) {
  @is_resending = false
  loop {
    if @take_order() { continue }
    if @jobs.is_empty() {
      @now += @directory.wait_time(@now) else break
    } else {
      @end_job(all_goes_well: true)
    }
  }

  expect @arrivals.all(count => count == 1)
  expect @storage == @changes_made
  expect @open_turns.is_empty() and @jobs.is_empty()
  expect @instances.all((address, _) => @model.is_pinned(address))
  expect @directory.is_empty() == @instances.is_empty()
}

test "a directory agrees with the model, and loses nothing" (seed: u64, shuts_down: Bool) {
  var world = World.new(seed, has_limit: each(false, true), has_pins: each(false, true))
  world.run(600)
  if shuts_down {
    world.directory.shut_down()
    world.model.shut_down()
    world.patience.clear()  // Every idle entity is now due, which makes a new backlog.
  }

  world.run(200)
  world.settle()
}

test "such runs reach the hard cases" {
  var seen = Set<Text>()
  for seed in 0..30 {
    for (has_limit, has_pins) in [(false, false), (true, false), (true, true)] {
      var world = World.new(u64(seed), has_limit, has_pins)
      world.run(800)
      world.settle()
      seen.add_all(world.seen)
    }
  }

  expect seen == Set.of([
    "reentry",
    "mid-save",
    "load_failed",
    "deadlock",
    "mailbox_full",
    "no_room",
    "unload with mail",
    "repeat after a resume",
    "all pinned",
    "pinned or stuck",
    "late pin",
  ])
}

// Nearly all the entities fit, and they have calls open before anything is pinned. Then most are
// pinned, so that whether one gives way often depends on where the others' calls lead.
test "a directory agrees with the model when pins and open calls fill it" (seed: u64) {
  var rng = random.new(seed)
  entities = 5 + rng.below(5)
  options = Options { loaded_limit: entities - 1 - rng.below(2) }
  var world = World {
    ..World.new(seed, has_limit: true, has_pins: false),
    directory: Directory.new(options),
    model: Model.new(options, entities),
    loaded_limit: options.loaded_limit,
    storage: List.filled(entities, 0),
    changes_made: List.filled(entities, 0),
    pin_share: 3,
  }

  world.run(rng.below(100))
  for _ in 0..8 {
    for _ in 0..entities { world.change_pin() }
    for _ in 0..10 {
      while world.take_order() {}
      if world.jobs.is_empty() or rng.below(4) == 0 {
        world.send_letter()
      } else {
        world.end_job(all_goes_well: false)
      }
    }
  }

  world.settle()
}
