// This file is only here for its proofs, and the package's users can't import it. Each law is about
// any series of calls on a directory, with any times and any tickets, stale or not.
import ./counters { out_of_numbers }
import ./entity { Entity, Location, Status, calling_chain }
import ./lines { Lines }
import ./orders { Chain, Reason }
import ./sleepers {
  Caller, Directory, Load, Options, Order, Outcome, Save, StaleTicket, Turn, anywhere_counts_all,
  is_done_at_rest, mail_is_in_line,
}

pub type Event =
  | send(Int, Int)
  | call(Turn<Int>, Int, Int)
  | next_order(MonotonicTime)
  | loaded(Load<Int>)
  | load_failed(Load<Int>)
  | finish(Turn<Int>, Outcome, MonotonicTime)
  | saved(Save<Int>)
  | save_failed(Save<Int>, MonotonicTime)
  | pin(Int)
  | unpin(Int)
  | shut_down

// Every order for the watched entity is safe to carry out, and no save is needless. `view` is what
// the caller knows of that entity, from nothing but the orders that it has taken and the reports
// that it has made.
pub fn orders_are_safe(options: Options, events: [Event], watched: Int) -> ProofOnly<Bool> {
  claim result

  var directory = Directory<Int, Int>.new(options)
  spec var view = Status {}
  spec var all_safe = true
  for event in events {
    invariant all_safe and view == directory.status(watched)

    order = apply(edit directory, event) catch StaleTicket { .. } { continue }
    if order is some(given) and address_of(given) == watched {
      spec all_safe = all_safe and view.allows(given)
      spec view = view.after_order(given)
    } else if reported_on(event) == watched {
      spec view = after_report(view, event)
    }
  }

  proof_only(all_safe)
}

// There are never more instances and loads under way than the limit. `in_memory` is what the caller
// counts, from nothing but the orders that it has taken and the loads that it has said failed.
pub fn the_limit_is_kept(options: Options, events: [Event]) -> ProofOnly<Bool> {
  claim result

  var directory = Directory<Int, Int>.new(options)
  spec var in_memory = 0
  for event in events {
    // The directory's own count is right, and its type keeps that within the limit.
    invariant in_memory == directory.places_held()
    invariant directory.options.loaded_limit == options.loaded_limit

    order = apply(edit directory, event) catch StaleTicket { .. } { continue }
    spec in_memory += places_gained(event, order)
  }

  proof_only(
    in_memory == directory.places_held()
      and if options.loaded_limit is some(limit) { in_memory <= limit } else { true }
  )
}

// A pinned entity is only unloaded when another is waiting, and every place is held by one that's
// pinned or can't go on. So with no limit it never is. The exception is a pin that came too late,
// after an unpin, with places short ever since. `is_pinned` is what the caller knows, from nothing
// but its own calls.
pub fn a_pinned_entity_stays(options: Options, events: [Event], watched: Int) -> ProofOnly<Bool> {
  claim result

  var directory = Directory<Int, Int>.new(options)
  spec var is_pinned = false
  spec var is_late = false
  spec var has_shut_down = false
  spec var all_needed = true
  for event in events {
    invariant all_needed and is_pinned == directory.is_pinned(watched)
    invariant has_shut_down == directory.is_shutting_down
    invariant has_shut_down or is_late or not directory.is_too_late_to_pin(watched)

    spec may_leave = not is_pinned
      or is_late
      or (options.loaded_limit is not none and directory.is_full_of_pinned_or_blocked())
    order = apply(edit directory, event) catch StaleTicket { .. } { continue }
    spec is_unpin = is_pinned and not is_pinned_after(event, watched, is_pinned)
    spec is_late = (is_late or is_unpin)
      and directory.is_short_of_places()
      and directory.status(watched).phase is not :asleep
    spec all_needed = all_needed and (may_leave or order != :unload(watched))
    spec has_shut_down = has_shut_down or event is :shut_down
    spec is_pinned = not has_shut_down and is_pinned_after(event, watched, is_pinned)
  }

  proof_only(all_needed and is_pinned == directory.is_pinned(watched))
}

// An entity that has a change to save is due at the same time, whether or not it's pinned.
pub proof fn a_pin_moves_no_save(entity: Entity<Int, Int>, options: Options) {
  claim if entity.status().has_unsaved_changes {
    entity.due(options, is_pinned: true) == entity.due(options, is_pinned: false)
  }
}

// Mail never comes out more often than it went in, and a directory that's empty, or would be but
// for its pins, has given all of it out.
// Equal messages are counted together, so one that's sent once comes out once.
pub fn mail_comes_out_once(
  options: Options,
  events: [Event],
  to: Int,
  message: Int,
) -> ProofOnly<Bool> {
  claim result

  var directory = Directory<Int, Int>.new(options), accepted = 0, given_out = 0
  for event in events {
    invariant accepted == given_out + directory.copies_of(to, message, :anywhere)

    order = apply(edit directory, event) catch StaleTicket { .. } { continue }
    if mail_in(event) == (to, message) { accepted += 1 }
    if mail_out(order) == (to, message) { given_out += 1 }
  }

  proof_only(
    given_out <= accepted
      and (given_out == accepted or not (directory.is_empty() or directory.is_done()))
  )
}

// A message is only handed back for a reason that has really come up.
pub fn mail_is_handed_back_for_a_reason(
  options: Options,
  events: [Event],
  to: Int,
  message: Int,
  reason: Reason,
) -> ProofOnly<Bool> {
  claim result

  var directory = Directory<Int, Int>.new(options)
  spec var has_come_up = false
  spec var all_true = true
  for event in events {
    invariant all_true and directory.options.mailbox_limit == options.mailbox_limit
    invariant has_come_up or directory.copies_of(to, message, :handed_back(reason)) == 0

    spec is_new = mail_in(event) == (to, message)
    spec comes_up = match reason {
      :load_failed => event is :load_failed(load)
        and load.address == to
        and directory.copies_of(to, message, :anywhere) > 0
      :deadlock => is_new and directory.would_deadlock(to, chain_in(event))
      :mailbox_full =>
        is_new and options.mailbox_limit is some(limit) and directory.mailbox_size(to) >= limit
      :no_room => is_new and event is :call(turn, _, _) and directory.would_jam(turn.address)
    }

    order = apply(edit directory, event) catch StaleTicket { .. } { continue }
    proof anywhere_counts_all(directory, to, message, :handed_back(reason))
    spec has_come_up = has_come_up or comes_up
    if order is some(:hand_back(mail))
        and (mail.to, mail.message, mail.reason) == (to, message, reason) {
      spec all_true = all_true and has_come_up
    }
  }

  proof_only(all_true)
}

// The head that decides a deadlock is the chain that's reached by going from the entity to its
// holder, from there to the entity where that one's call is queued, and so on.
pub proof fn a_head_ends_its_line(lines: Lines<Int>, address: Int) {
  claim lines.head_of(address) == match lines.holder(address) {
    none => none
    some(chain) => if lines.queued_at(chain) is some(to) { lines.head_of(to) } else { some(chain) }
  }
}

// A call runs in its caller's chain, and a sent message begins a chain that no turn has been in.
// `caller` is a chain to watch the calls of, or none to watch what's sent.
pub fn mail_runs_in_the_right_chain(
  options: Options,
  events: [Event],
  to: Int,
  message: Int,
  caller: Chain?,
) -> ProofOnly<Bool> {
  claim result

  var directory = Directory<Int, Int>.new(options), accepted = 0
  spec var delivered = 0
  spec var newest_chain = 0
  spec var all_new = true
  for event in events {
    invariant delivered + directory.copies_of(to, message, :mailbox(caller)) <= accepted
    invariant all_new and newest_chain <= directory.tickets_given

    order = apply(edit directory, event) catch StaleTicket { .. } { continue }
    if mail_in(event) == (to, message) and chain_in(event) == caller { accepted += 1 }
    if order is some(:run(turn, _)) {
      spec delivered += Int(mail_out(order) == (to, message) and calling_chain(turn) == caller)
      spec all_new = all_new and (calling_chain(turn) is not none or turn.chain > newest_chain)
      spec newest_chain = max(newest_chain, turn.chain)
    }
  }

  proof_only(delivered <= accepted and all_new)
}

// A ticket is good for one report. Any other with its number is refused, however late it comes.
pub fn a_ticket_is_used_once(
  options: Options,
  events: [Event],
  address: Int,
  number: Int,
) -> ProofOnly<Bool> {
  claim result

  var directory = Directory<Int, Int>.new(options), accepted = 0
  for event in events {
    spec awaited = directory.status(address).awaited()

    invariant if awaited is some(latest) { latest <= directory.tickets_given }
    invariant accepted == 0
      or (accepted == 1 and number <= directory.tickets_given and awaited != number)

    _ = apply(edit directory, event) catch StaleTicket { .. } { continue }
    if reported_on(event) == address and number_in(event) == number { accepted += 1 }
  }

  proof_only(accepted <= 1)
}

// A caller that sleeps for as long as it's told to then gets an order.
pub fn an_order_comes_after_the_wait(
  edit directory: Directory<Int, Int>,
  now: MonotonicTime,
) -> Bool {
  claim result

  wait = directory.wait_time(now) else return true
  directory.next_order(now + wait) is not none
}

// An entity that has mail and isn't busy waits for the backlog that it found, and not for whatever
// comes later. The events may be an endless flood of mail, and it gets its order all the same.
// Under a limit, this leaves out an entity that's waiting for a place.
pub fn mail_is_not_put_off(
  edit directory: Directory<Int, Int>,
  events: [Event],
  watched: Int,
) -> ProofOnly<Bool> {
  proved require directory.mailbox_size(watched) > 0 and not directory.status(watched).is_busy()
  proved require directory.options.loaded_limit is none or directory.status(watched).phase is :awake
  claim result

  proof mail_is_in_line(directory, watched)
  spec limit = 2 * directory.backlog()
  spec var tries = 0
  for event in events {
    invariant directory.orders_ahead_of(watched) is some(ahead) and 0 <= ahead < limit - tries

    order = apply(edit directory, event) catch StaleTicket { .. } { continue }
    if order is some(given) and given is not :hand_back(_) and address_of(given) == watched {
      break
    }

    spec tries += Int(event is :next_order(_))
  }

  proof_only(tries < limit)
}

// A panic would lose all waiting mail and unsaved changes, and a hang would strand them.
pub fn every_call_returns(options: Options, events: [Event], now: MonotonicTime) {
  claim never panics except [out_of_numbers]
  claim terminates

  var directory = Directory<Int, Int>.new(options)
  for event in events {
    _ = apply(edit directory, event) catch StaleTicket { .. } { continue }
  }

  _ = (directory.wait_time(now), directory.size(), directory.is_empty())
  _ = (directory.places_held(), directory.waiting_for_place())
}

// Until the directory is empty, an order is coming or the caller owes a report. So no mail is
// stranded, no turn waits on a call that can't end, and no entity is left in memory. The exception
// is one that's pinned and has nothing to do, and a shutdown leaves none of those.
pub fn is_never_stuck(options: Options, events: [Event], now: MonotonicTime) -> ProofOnly<Bool> {
  claim result

  var directory = Directory<Int, Int>.new(options)
  for event in events {
    // A call that had been accepted and then put nowhere would leave its turn waiting forever.
    invariant directory.has_no_call_in_hand()

    // Nor could anything move if turns that are waiting held every place.
    invariant not directory.is_jammed()

    // Or if pinned entities held the rest, and none gave way.
    invariant not directory.overlooks_pins()

    _ = apply(edit directory, event) catch StaleTicket { .. } { continue }
  }

  proof is_done_at_rest(directory, now)
  proof_only(
    directory.is_empty()
      or (directory.is_done()
        and not directory.is_shutting_down
        and any address: Int { directory.is_pinned(address) })
      or directory.wait_time(now) is not none
      or any address: Int { directory.status(address).awaited() is not none }
  )
}

// Whether the report's ticket is for the work that's under way.
spec fn is_awaited(view: Status, report: Event) -> Bool {
  match report {
    :loaded(load) | :load_failed(load) => view.phase == :loading(load.number)
    :saved(save) | :save_failed(save, _) => view.phase == :saving(save.number)
    :call(turn, _, _) | :finish(turn, _, _) => view.is_running(turn)
    :send(_, _) | :next_order(_) | :pin(_) | :unpin(_) | :shut_down => true
  }
}

spec fn after_report(view: Status, report: Event) -> Status {
  match report {
    :loaded(_) | :save_failed(_, _) => Status { ..view, phase: :awake }
    :load_failed(_) => Status { ..view, phase: :asleep }
    :saved(_) => Status { ..view, phase: :awake, has_unsaved_changes: false }
    :call(turn, _, _) => view.after_call(turn.id)
    :finish(_, outcome, _) => view.after_finish(outcome)
    :send(_, _) | :next_order(_) | :pin(_) | :unpin(_) | :shut_down => view
  }
}

spec fn is_pinned_after(event: Event, address: Int, was_pinned: Bool) -> Bool {
  match event {
    :pin(pinned) if pinned == address => true
    :unpin(unpinned) if unpinned == address => false
    else => was_pinned
  }
}

fn mail_in(event: Event) -> (Int, Int)? {
  match event {
    :send(to, message) | :call(_, to, message) => (to, message)
    else => none
  }
}

fn caller_in(event: Event) -> Caller<Int>? {
  if event is :call(turn, _, _) { turn.as_caller() } else { none }
}

fn chain_in(event: Event) -> Chain? { caller_in(event)?.chain }

spec fn places_gained(event: Event, order: Order<Int, Int>?) -> Int {
  Int(order is some(:load(_))) - Int(order is some(:unload(_))) - Int(event is :load_failed(_))
}

fn mail_out(order: Order<Int, Int>?) -> (Int, Int)? {
  match try order {
    :run(turn, message) => (turn.address, message)
    :hand_back(mail) => (mail.to, mail.message)
    else => none
  }
}

spec fn taken_from(order: Order<Int, Int>?) -> Location {
  match order {
    some(:run(turn, _)) => :mailbox(calling_chain(turn))
    some(:hand_back(mail)) => :handed_back(mail.reason)
    else => :anywhere
  }
}

fn address_of(order: Order<Int, Int>) -> Int {
  match order {
    :load(load) => load.address
    :run(turn, _) | :resume(turn, _) => turn.address
    :save(save) => save.address
    :unload(address) => address
    :hand_back(mail) => mail.to
  }
}

// The entity that the event's ticket is for, if it has one.
fn reported_on(event: Event) -> Int? {
  match event {
    :loaded(load) | :load_failed(load) => load.address
    :saved(save) | :save_failed(save, _) => save.address
    :call(turn, _, _) | :finish(turn, _, _) => turn.address
    :send(_, _) | :next_order(_) | :pin(_) | :unpin(_) | :shut_down => none
  }
}

fn number_in(event: Event) -> Int? {
  match event {
    :loaded(load) | :load_failed(load) => load.number
    :saved(save) | :save_failed(save, _) => save.number
    :call(turn, _, _) | :finish(turn, _, _) => turn.number
    :send(_, _) | :next_order(_) | :pin(_) | :unpin(_) | :shut_down => none
  }
}

// Makes the event's call, and returns the order that it gave, if any.
fn apply(edit directory: Directory<Int, Int>, event: Event) -> Order<Int, Int>? fails StaleTicket {
  claim if (old directory).has_no_call_in_hand() { directory.has_no_call_in_hand() }
  claim directory.tickets_given >= old directory.tickets_given
  claim directory.options.mailbox_limit == old directory.options.mailbox_limit
  claim directory.options.loaded_limit == old directory.options.loaded_limit
  claim not directory.is_jammed() or (old directory).is_jammed()
  claim not directory.overlooks_pins() or (old directory).overlooks_pins()
  claim directory.is_shutting_down == (old directory.is_shutting_down or event is :shut_down)
  claim every address: Int {
    directory.is_pinned(address)
      == (not directory.is_shutting_down
        and is_pinned_after(event, address, (old directory).is_pinned(address)))
  }

  claim if succeeds and result is some(:unload(address)) and (old directory).is_pinned(address) {
    (old directory).is_too_late_to_pin(address) or (old directory).is_full_of_pinned_or_blocked()
  }

  claim every address: Int {
    if directory.is_too_late_to_pin(address) and not directory.is_shutting_down {
      (old directory).is_too_late_to_pin(address)
        or ((old directory).is_pinned(address) and not directory.is_pinned(address))
    }
  }

  claim directory.places_held()
    == (old directory).places_held() + if succeeds { places_gained(event, result) } else { 0 }

  // A report is refused exactly when its ticket is stale.
  claim fails
    == (reported_on(event) is some(address)
      and not is_awaited((old directory).status(address), event))

  claim every address: Int {
    if succeeds and result is some(order) and address_of(order) == address {
      (old directory).status(address).allows(order)
        and directory.status(address) == (old directory).status(address).after_order(order)
    } else if succeeds and reported_on(event) == address {
      directory.status(address) == after_report((old directory).status(address), event)
    } else {
      directory.status(address) == (old directory).status(address)
    }
  }

  claim every to: Int {
    every message: Int {
      every location: Location {
        gained = directory.copies_of(to, message, location)
          - (old directory).copies_of(to, message, location)
        if fails {
          gained == 0
        } else if mail_in(event) == (to, message) {
          gained == Int(location.covers((old directory).location_for(to, caller_in(event))))
        } else if mail_out(result) == (to, message) {
          gained == -Int(location.covers(taken_from(result)))
        } else if event is :load_failed(load) and load.address == to and location is not :anywhere {
          gained <= 0 or location is :handed_back(:load_failed)
        } else {
          gained == 0
        }
      }
    }
  }

  claim every address: Int {
    if (old directory).orders_ahead_of(address) is some(ahead) {
      (succeeds and result is some(order) and order.is_for(address))
        or (directory.orders_ahead_of(address) is some(left)
          and if event is :next_order(_) { 0 <= left < ahead } else { left == ahead })
    }
  }

  match event {
    :next_order(now) => return directory.next_order(now)
    :send(to, message) => directory.send(to, message)
    :call(turn, to, message) => directory.call(turn, to, message)
    :loaded(load) => directory.loaded(load)
    :load_failed(load) => directory.load_failed(load)
    :finish(turn, outcome, now) => directory.finish(turn, outcome, now)
    :saved(save) => directory.saved(save)
    :save_failed(save, now) => directory.save_failed(save, now)
    :pin(address) => directory.pin(address)
    :unpin(address) => directory.unpin(address)
    :shut_down => directory.shut_down()
  }

  none
}
