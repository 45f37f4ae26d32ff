// What a directory tells its caller to do. Work that takes time comes with a ticket, which the
// caller passes back to say how it ended. A ticket means something only to the directory that
// it came from.

pub type Order<Address, Message> =
  // Build the entity's instance, and then call `loaded` or `load_failed`.
  | load(Load<Address>)
  // Give the message to the instance, and then call `finish`, or `call` to wait on an entity.
  | run(Turn<Address>, Message)
  // The turn's call is over. Go on with it, and then call `finish` or `call` with this new ticket.
  | resume(Turn<Address>, CallEnd)
  // Write the instance's state to storage, and then call `saved` or `save_failed`.
  | save(Save<Address>)
  // Drop the instance before you carry out any later order. There's nothing to report.
  | unload(Address)
  // The message won't be delivered, and is the caller's again.
  | hand_back(Undelivered<Address, Message>)

pub type Load<Address> { pub readonly address: Address, internal readonly number: Int }
pub type Save<Address> { pub readonly address: Address, internal readonly number: Int }

// A turn is the handling of one message by one entity. It gets a new ticket each time that it's
// resumed, or a repeat of its last call would pass for its next one.
//
// Turn isn't Equal, so that nobody keeps a waiting turn's state under a ticket that won't come
// back.
pub type Turn<Address> {
  pub readonly address: Address,
  pub readonly id: TurnId,
  internal readonly number: Int,
  internal readonly chain: Chain,
}

// The same on all of a turn's tickets, and on those of no other turn in its directory. It can be a
// Map's key.
pub type TurnId { internal readonly first_ticket: Int }

// A turn that's waiting on a call. This isn't a ticket, since the turn has none until it's resumed.
pub type Caller<Address> {
  pub readonly address: Address,
  pub readonly id: TurnId,
  internal readonly chain: Chain,
}

// A turn that `send` caused, and every turn that its calls lead to. It's known by the number of
// that first turn. Since a caller waits, at most one turn of a chain is running.
internal type Chain = Int

internal fn Load.new(take address: Address, number: Int) -> Load<Address> {
  Load { address, number }
}

internal fn Save.new(take address: Address, number: Int) -> Save<Address> {
  Save { address, number }
}

internal fn Turn.new(
  take address: Address,
  id: TurnId,
  number: Int,
  chain: Chain,
) -> Turn<Address> {
  Turn { address, id, number, chain }
}

internal fn TurnId.new(first_ticket: Int) -> TurnId { TurnId { first_ticket } }

internal fn Turn.as_caller<Address: Copy>(self) -> Caller<Address> {
  Caller { address: @address, id: @id, chain: @chain }
}

Load is Equal
Save is Equal
TurnId is Equal
Caller is Equal

// Whether a turn changed anything that has to be saved.
pub type Outcome = changed | unchanged

// A call is answered when the turn that it started has finished. If it wasn't delivered, its
// message has been handed back by an earlier order.
pub type CallEnd = answered | undelivered(Reason)

pub data Undelivered<Address, Message> { to: Address, message: Message, reason: Reason }

// Why a message wasn't delivered.
pub type Reason =
  | load_failed
  // It's a call, and would have waited for a chain that is itself waiting for the caller's.
  | deadlock
  // The entity already had `mailbox_limit` messages waiting.
  | mailbox_full
  // It's a call, and would have left all `loaded_limit` places held by turns that can't go on.
  | no_room

// A report's ticket isn't for work that's under way, so the report changed nothing.
pub data StaleTicket {}

StaleTicket is Shown {
  fn text(self) -> Text {
    "the ticket isn't for a load, a running turn or a save that's under way"
  }
}

// Whether it's the entity's own order. This is only for claims.
internal spec fn Order.is_for(self, address: Address) -> Bool {
  match self {
    :load(load) => load.address == address
    :run(turn, _) | :resume(turn, _) => turn.address == address
    :save(save) => save.address == address
    :unload(unloaded) => unloaded == address
    :hand_back(_) => false
  }
}
