// What a directory tells its caller to do. Work that takes time comes with a ticket, which the
// caller passes back to say how it ended. A ticket is good for one report, and only to the
// directory that it came from.

pub type Order<Address, Message> =
  // Build the entity's instance, and then call `loaded` or `load_failed`.
  | load(Load<Address>)
  // Give the message to the instance, and then call `finish`.
  | run(Turn<Address>, Message)
  // Write the instance's state to storage, and then call `saved` or `save_failed`.
  | save(Save<Address>)
  // Drop the instance before you carry out any later order. There's nothing to report.
  | unload(Address)
  // The message won't be delivered, and is the caller's again.
  | hand_back(Undelivered<Address, Message>)

pub type Load<Address> { pub readonly address: Address, internal readonly number: Int }
pub type Save<Address> { pub readonly address: Address, internal readonly number: Int }

// The handling of one message by one entity.
pub type Turn<Address> { pub readonly address: Address, internal readonly number: Int }

internal fn Load.new(take address: Address, number: Int) -> Load<Address> {
  Load { address, number }
}

internal fn Save.new(take address: Address, number: Int) -> Save<Address> {
  Save { address, number }
}

internal fn Turn.new(take address: Address, number: Int) -> Turn<Address> {
  Turn { address, number }
}

Load is Equal
Save is Equal
Turn is Equal

// Whether a turn changed anything that has to be saved.
pub type Outcome = changed | unchanged

pub data Undelivered<Address, Message> { to: Address, message: Message, reason: Reason }

// Why a message wasn't delivered.
pub type Reason = load_failed

// A report's ticket isn't for work that's under way, so the report changed nothing.
pub data StaleTicket {}

StaleTicket is Shown {
  fn text(self) -> Text {
    "the ticket isn't for a load, a running turn or a save that's under way"
  }
}
