import sleepers { Load, LoadedLimit, Options, Outcome, Save, Turn }
import ./helpers { Rooms }

// A caller that takes every order after each step, and returns them as words. Turns end when the
// test says so, and so do the loads and saves of the entities that are slow.
pub data Host {
  rooms: Rooms,
  now: MonotonicTime = MonotonicTime.distant_past(),
  slow: Set<Text> = Set(),
  loads: Map<Text, Load<Text>> = Map(),
  saves: Map<Text, Save<Text>> = Map(),
  turns: Map<Text, Turn<Text>> = Map(),
}

pub fn Host.new(limit: LoadedLimit?) -> Host {
  Host { rooms: Rooms.new(Options { loaded_limit: limit }) }
}

pub fn Host.take_orders(edit self) -> ignorable Text {
  var orders = List<Text>()
  while @rooms.next_order(@now) is some(order) {
    match order {
      :load(load) => {
        orders.push("load {load.address}")
        if @slow.has(load.address) { @loads[load.address] = load } else { @rooms.loaded(load) }
      }
      :run(turn, message) => {
        orders.push("run {message}")
        @turns[turn.address] = turn
      }
      :resume(turn, end) => {
        orders.push("resume {turn.address} {end}")
        @turns[turn.address] = turn
      }
      :save(save) => {
        orders.push("save {save.address}")
        if @slow.has(save.address) { @saves[save.address] = save } else { @rooms.saved(save) }
      }
      :unload(address) => orders.push("unload {address}")
      :hand_back(mail) => orders.push("hand back {mail.message} {mail.reason}")
    }
  }

  orders.join(", ")
}

pub fn Host.send(edit self, to: Str, message: Str) -> ignorable Text {
  @rooms.send(to, message)
  @take_orders()
}

// Sends each entity its own name, in lower case.
pub fn Host.send_each(edit self, addresses: Str) -> ignorable Text {
  for address in addresses.words() { @rooms.send(address, address.lower_ascii()) }
  @take_orders()
}

pub fn Host.call(edit self, from: Str, to: Str) -> ignorable Text {
  @rooms.call(@turns[from], to, "{from} to {to}")
  @take_orders()
}

pub fn Host.finish(edit self, address: Str, outcome: Outcome = :unchanged) -> ignorable Text {
  @rooms.finish(@turns[address], outcome, @now)
  @take_orders()
}

pub fn Host.fail_load(edit self, address: Str) -> ignorable Text {
  @rooms.load_failed(@loads[address])
  @take_orders()
}

pub fn Host.end_save(edit self, address: Str) -> ignorable Text {
  @rooms.saved(@saves[address])
  @take_orders()
}

pub fn Host.fail_save(edit self, address: Str) -> ignorable Text {
  @rooms.save_failed(@saves[address], @now)
  @take_orders()
}

pub fn Host.pin(edit self, address: Str) -> ignorable Text {
  @rooms.pin(address)
  @take_orders()
}

pub fn Host.unpin(edit self, address: Str) -> ignorable Text {
  @rooms.unpin(address)
  @take_orders()
}

pub fn Host.shut_down(edit self) -> ignorable Text {
  @rooms.shut_down()
  @take_orders()
}

pub fn Host.wait(edit self, time: Duration) -> ignorable Text {
  @now += time
  @take_orders()
}
