// The life of one entity. It knows nothing of the others.
import ./orders { Load, Order, StaleTicket, Turn }

// A number is that of the ticket whose report the entity is waiting for.
internal type Phase = asleep | loading(Int) | awake

internal type Entity<Address: Owned, Message: Owned> {
  phase: Phase = :asleep,
  mailbox: Deque<Message> = Deque(),
  running: Int? = none,
}

internal fn Entity.new() -> Entity<Address, Message> { Entity {} }

internal fn Entity.post(edit self, take message: Message) { @mailbox.push_back(message) }

// Whether the entity has an order to give.
internal fn Entity.is_ready(self) -> Bool {
  match @phase {
    :asleep => true
    :loading(_) => false
    :awake => @running is none and not @mailbox.is_empty()
  }
}

// Gives the order that the entity is ready for. Its ticket gets the number, which has to be new.
internal fn Entity.give_order(
  edit self,
  take address: Address,
  number: Int,
) -> Order<Address, Message> {
  require @is_ready()

  if @phase is :asleep {
    @phase = :loading(number)
    return :load(Load.new(address, number))
  }

  message = @mailbox.pop_front() else panic("an entity that's ready to run has mail")
  @running = number
  :run(Turn.new(address, number), message)
}

internal fn Entity.loaded(edit self, number: Int) fails StaleTicket {
  if @phase != :loading(number) { fail StaleTicket {} }
  @phase = :awake
}

// Returns the mail that was waiting for the load.
internal fn Entity.load_failed(edit self, number: Int) -> List<Message> fails StaleTicket {
  if @phase != :loading(number) { fail StaleTicket {} }
  @phase = :asleep
  replace(edit @mailbox, Deque()).into_list()
}

internal fn Entity.finish(edit self, number: Int) fails StaleTicket {
  if @running != number { fail StaleTicket {} }
  @running = none
}
