// The caller that the scripts and the larger tests share. Its loads and saves succeed. An order is
// either carried out at once, or left in `pending` for the test to deal with.
import sleepers { Directory, Options, Order, Outcome, Turn }
import ./checks { check }

pub type HandBacks = unexpected | dropped | sent_to(Int)

// Unless the test runs it, a message with a number above 0 makes its entity call the next one, with
// that number less one.
pub data Server {
  directory: Directory<Int, Int>,
  limit: Int?,
  now: MonotonicTime = MonotonicTime.distant_past(),
  outcome: Outcome = :changed,
  hand_backs: HandBacks = :unexpected,
  pending: Deque<Order<Int, Int>> = Deque(),
  // These count orders as they're taken.
  loads: Int = 0,
  saves: Int = 0,
  unloads: Int = 0,
  // This counts the turns that `finish` has ended.
  turns: Int = 0,
  peak_size: Int = 0,
}

pub fn Server.new(options: Options) -> Server {
  Server { directory: Directory.new(options), limit: options.loaded_limit }
}

pub fn Server.with_limit(loaded_limit: Int) -> Server { Server.new(Options { loaded_limit }) }

pub fn Server.next_order(edit self) -> Order<Int, Int>? {
  order = try @directory.next_order(@now)
  @loads += Int(order is :load(_))
  @saves += Int(order is :save(_))
  @unloads += Int(order is :unload(_))
  @peak_size = max(@peak_size, @directory.size())
  if @limit is some(limit) {
    check(@directory.places_held() == @loads - @unloads <= limit, "the limit is kept")
  }

  order
}

pub fn Server.carry_out(edit self, order: Order<Int, Int>) {
  match order {
    :load(load) => @directory.loaded(load)
    :run(turn, calls_left) if calls_left > 0 => {
      @directory.call(turn, turn.address + 1, calls_left - 1)
    }
    :run(turn, _) | :resume(turn, _) => @finish(turn)
    :save(save) => @directory.saved(save)
    :unload(_) => {}
    :hand_back(mail) => match @hand_backs {
      :unexpected => panic("mail for {mail.to} was handed back")
      :dropped => {}
      :sent_to(address) => @directory.send(address, mail.message)
    }
  }
}

// Takes every order that's due.
pub fn Server.take_orders(edit self, is_left_pending: fn(Order<Int, Int>) -> Bool) {
  while @next_order() is some(order) {
    if is_left_pending(order) { @pending.push_back(order) } else { @carry_out(order) }
  }
}

pub fn Server.carry_out_orders(edit self) { @take_orders(is_left_pending: _ => false) }

pub fn needs_report(order: Order<Int, Int>) -> Bool { order is not :unload(_) | :hand_back(_) }

pub fn Server.finish(edit self, turn: Turn<Int>) {
  @turns += 1
  @directory.finish(turn, @outcome, @now)
}

// Sends a message to a sleeping entity, and leaves its turn running.
pub fn Server.start_turn(edit self, address: Int) -> Turn<Int> {
  @directory.send(address, 0)
  some(:load(load)) = @next_order() else panic("expected a load")
  @directory.loaded(load)
  @next_turn()
}

pub fn Server.next_turn(edit self) -> Turn<Int> {
  match @next_order() else panic("expected an order") {
    :run(turn, _) | :resume(turn, _) => turn
    else => panic("expected a turn")
  }
}

pub fn Server.stop(edit self) {
  @directory.shut_down()
  @carry_out_orders()
  check(@directory.is_empty(), "every entity is unloaded")
}
