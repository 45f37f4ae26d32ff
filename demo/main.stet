// A shop whose carts and warehouse sleep in storage. A checkout calls the warehouse, which calls
// back into the waiting cart, and a customer adds an item just as her cart is being saved.
import sleepers { CallEnd, Directory, Options, Save, Turn, TurnId }

type Message = add(Text) | check_out | pack_for(Text) | hand_over_items

type Shop {
  directory: Directory<Text, Message> = Directory.new(Options { idle_after: 30s }),
  // Each entity's state is a list of items. `storage` stands in for a database.
  instances: Map<Text, List<Text>> = Map(),
  storage: Map<Text, List<Text>> = Map(),
  saves_under_way: List<Save<Text>> = [],
  // What each turn that has made a call needs in order to go on.
  waiting: Map<TurnId, Waiting> = Map(),
}

data Waiting { message: Message, reply: List<Text> = [] }

// Call this after each message or report, and whenever the directory's `wait_time` has passed.
fn Shop.carry_out_orders(edit self, now: MonotonicTime) {
  while @directory.next_order(now) is some(order) {
    match order {
      :load(load) => {
        Console.print("{load.address}: load")
        @instances[load.address] = @storage.get(load.address) else []  // A new one starts empty.
        @directory.loaded(load)
      }
      :run(turn, message) => @run(turn, message, now)
      :resume(turn, end) => @resume(turn, end, now)
      :save(save) => {
        Console.print("{save.address}: save {@instances[save.address]}")
        @saves_under_way.push(save)
      }
      :unload(address) => {
        Console.print("{address}: unload")
        _ = @instances.swap_remove(address)
      }
      :hand_back(mail) => Console.print("{mail.to}: can't take {mail.message}: {mail.reason}")
    }
  }
}

fn Shop.run(edit self, turn: Turn<Text>, message: Message, now: MonotonicTime) {
  Console.print("{turn.address}: run {message}")
  match message {
    :add(item) => {
      @instances[turn.address].push(item)
      @directory.finish(turn, :changed, now)
    }
    :check_out => {
      @directory.call(turn, "warehouse", :pack_for(turn.address))
      @waiting[turn.id] = Waiting { message }
    }
    :pack_for(cart) => {
      @directory.call(turn, cart, :hand_over_items)
      @waiting[turn.id] = Waiting { message }
    }
    :hand_over_items => {
      caller = @directory.finish(turn, :changed, now) else panic("only a call asks for the items")
      @waiting[caller.id].reply = replace(edit @instances[turn.address], [])
    }
  }
}

fn Shop.resume(edit self, turn: Turn<Text>, end: CallEnd, now: MonotonicTime) {
  waiting = @waiting.swap_remove(turn.id) else panic("a turn that's resumed has made a call")
  Console.print("{turn.address}: resume {waiting.message}, {end}")
  @instances[turn.address].extend(waiting.reply)
  @directory.finish(turn, if waiting.reply.is_empty() { :unchanged } else { :changed }, now)
}

// A real server would do this for each save as its database answers, or call `save_failed`.
fn Shop.end_saves(edit self, now: MonotonicTime) {
  for save in replace(edit @saves_under_way, []) {
    @storage[save.address] = @instances[save.address]
    @directory.saved(save)
  }

  @carry_out_orders(now)
}

fn main() {
  var shop = Shop {}, now = Clock.monotonic()

  Console.print("-- Ann fills her cart and checks out.")
  shop.directory.send("ann", :add("tea"))
  shop.directory.send("ann", :check_out)
  shop.carry_out_orders(now)

  Console.print("-- All goes quiet, but she comes back while her cart is being saved.")
  now += shop.directory.wait_time(now) else panic("idle entities are due to be saved")
  shop.carry_out_orders(now)
  shop.directory.send("ann", :add("jam"))
  shop.end_saves(now)

  Console.print("-- The shop closes.")
  shop.directory.shut_down()
  while not shop.directory.is_empty() { shop.end_saves(now) }
  Console.print("In storage: {shop.storage}")
}
