// Runs a directory with a limit at its real size, as millions.stet does one with none.
import sleepers { Order }
import ./helpers/checks { check, timed }
import ./helpers/server { Server, needs_report }

// `steps` has how many orders each entity has had, for all that have been loaded.
fn check_step(edit steps: List<Int>, order: Order<Int, Int>) {
  if order is :load(load) {
    check(load.address == steps.size, "the loads are in the order of the sends")
    steps.push(0)
  }

  (address, step) = match order {
    :load(load) => (load.address, 0)
    :run(turn, _) => (turn.address, 1)
    :save(save) => (save.address, 2)
    :unload(unloaded) => (unloaded, 3)
    :resume(_, _) | :hand_back(_) => panic("expected no call or hand-back")
  }

  check(steps[address] == step, "each entity is loaded, run, saved and unloaded, once")
  steps[address] += 1
}

// All the mail comes at once, and a report is pending for each place.
fn burst(count: Int) {
  var server = Server.with_limit(1000), steps = List<Int>()
  for address in 0..count { server.directory.send(address, 0) }
  server.directory.shut_down()

  loop {
    server.take_orders(is_left_pending: order => {
      check_step(edit steps, order)
      needs_report(order)
    })

    oldest = server.pending.pop_front() else break
    server.carry_out(oldest)
  }

  check(server.directory.is_empty() and server.unloads == count, "all were unloaded")
}

// The idle entities have had their turns in a scattered order, when as many others come at once.
fn all_replaced(count: Int) {
  var server = Server.with_limit(count)
  for message in 0..2 * count {
    server.directory.send(message * (if message < count { 1 } else { 7919 }) % count, 0)
    server.carry_out_orders()
  }

  for address in count..2 * count { server.directory.send(address, 0) }
  server.carry_out_orders()
  check(server.turns == 3 * count and server.saves == count, "each newcomer took one place")
  check(server.directory.size() == count, "only the newcomers are left")
}

// Every place but one has a turn that calls a sleeping entity, with the youngest chain calling
// first.
fn all_calling(count: Int) {
  var server = Server.with_limit(count + 1)
  turns = List.filled_by(count, address => server.start_turn(address))
  for turn in reverse turns { server.directory.call(turn, count + turn.address, 0) }
  server.carry_out_orders()
  check(server.turns == 2 * count, "every call was answered")
}

fn main() {
  timed("entities passing through 1,000 places", 1_000_000, burst)
  timed("idle entities making room for as many others", 1_000_000, all_replaced)
  timed("calls waiting for a place", 1_000_000, all_calling)
}
