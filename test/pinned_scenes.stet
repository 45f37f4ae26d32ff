// Whatever the calls in a full directory look like, and whatever then happens again and again, a
// step takes about as long as one does with no pins.
import random
import sleepers { Order, Turn }
import ./helpers/server { Server }

const carts = 20_000

// These are pinned. The carts' calls lead to the hub, and the slow room's turn never ends.
const hub = -1
const slow = -2
const spare = -3

// This one isn't pinned. It may have a call open to the slow room, which makes the pins hold.
const patient = -4

// The carts each call the hub, the cart before, or a sleeping entity, or are all in one chain.
type Shape = star | line | sleepers | chain

type Action = pin_stranger | pin_last_cart | pin_any_cart | newcomer | hub_calls | hub_finishes

type Scene {
  rng: random.Rng,
  server: Server,
  running: Map<Int, Turn<Int>> = Map(),
  strangers: Int = 0,
  steps: Int = 0,
}

// A turn is left running if its message is 1, or if it's the hub's and has been resumed.
fn is_left_running(order: Order<Int, Int>) -> Bool {
  order is :run(_, 1) or (order is :resume(turn, _) and turn.address == hub)
}

fn Scene.take_orders(edit self) {
  @steps += 1
  @server.take_orders(is_left_pending: order => {
    @steps += 1
    is_left_running(order)
  })

  while @server.pending.pop_front() is some(:run(turn, _) | :resume(turn, _)) {
    @running[turn.address] = turn
  }
}

fn Scene.send(edit self, to: Int, stays_running: Bool) {
  @server.directory.send(to, Int(stays_running))
  @take_orders()
}

// It does nothing unless the entity has a running turn.
fn Scene.call(edit self, from: Int, to: Int, stays_running: Bool) {
  @server.directory.call(@running.swap_remove(from) else return, to, Int(stays_running))
  @take_orders()
}

fn Scene.pin_briefly(edit self, address: Int) {
  @server.directory.pin(address)
  @take_orders()
  @server.directory.unpin(address)
  @take_orders()
}

// An address that has had no mail.
fn Scene.stranger(edit self) -> Int {
  @strangers += 1
  carts + @strangers
}

fn Scene.set_up(edit self, shape: Shape, has_patient: Bool) {
  if has_patient { @send(patient, true) }
  for room in [hub, slow, spare] { @send(room, room != spare) }
  @call(patient, slow, false)
  for cart in 0..carts { @send(cart, shape is not :chain or cart == carts - 1) }

  for cart in 0..carts {
    match shape {
      :star => @call(cart, hub, true)
      :line => @call(cart, cart - 1, cart == 0)
      :sleepers => @call(cart, @stranger(), false)
      :chain => @call(carts - 1 - cart, carts - 2 - cart, true)
    }
  }
}

fn Scene.act(edit self, action: Action) {
  match action {
    :pin_stranger => @pin_briefly(@stranger())
    :pin_last_cart => @pin_briefly(carts - 1)
    :pin_any_cart => @pin_briefly(@rng.below(carts))
    :newcomer => {
      address = @stranger()
      @server.directory.pin(address)
      @send(address, false)
    }
    :hub_calls => {
      @call(hub, @stranger(), false)
      @send(spare, false)
    }
    :hub_finishes => {
      turn = @running.swap_remove(hub) else return
      @server.finish(turn)
      @take_orders()
    }
  }
}

fn Scene.new(seed: Int, limit: Int) -> Scene {
  server = Server { ..Server.with_limit(limit), hand_backs: :dropped }
  Scene { rng: random.new(u64(seed)), server }
}

// How long a thousand steps take on this machine, as entities with no pins take each other's
// places.
fn yardstick() -> Duration {
  var scene = Scene.new(0, carts)
  start = Clock.monotonic()
  for address in 0..5 * carts { scene.send(address, false) }
  (Clock.monotonic() - start) * 1000 / scene.steps
}

// Returns whether the scene kept within the time that's allowed for each thousand steps.
fn play(seed: Int, allowed: Duration) -> Bool {
  var rng = random.new(u64(seed))
  shape = Shape.all[seed % Shape.all.size]
  (has_patient, pins_carts) = (rng.below(2) == 0, rng.below(2) == 0)
  actions = List.filled_by(1 + rng.below(3), _ => Action.all[rng.below(Action.all.size)])

  start = Clock.monotonic()
  var scene = Scene.new(seed, carts + 3 + Int(has_patient))
  for address in spare..if pins_carts { carts - 1 } else { 0 } {
    scene.server.directory.pin(address)
  }

  scene.set_up(shape, has_patient)
  scene.send(scene.stranger(), false)
  for _ in 0..carts {
    for action in actions { scene.act(action) }
    if Clock.monotonic() - start > 1s + allowed * scene.steps / 1000 {
      Log.line("too slow: seed {seed}, a {shape}, and then {actions}")
      return false
    }
  }

  true
}

fn main() -> u8 {
  allowed = yardstick() * 10
  var too_slow = 0
  for seed in 0..100 {
    if not play(seed, allowed) { too_slow += 1 }
  }

  Console.print("{too_slow} of 100 scenes were too slow")
  if too_slow == 0 { 0 } else { 1 }
}
