// The settings of a directory.

pub type Delay = Duration where it >= 0s

// With no delay at all, a store that's down would be asked again in a loop that never rests.
pub type RetryDelay = Duration where it > 0s

// A sleeping entity's first message has to wait for the load.
pub type MailboxLimit = Int where it >= 1

// With no place at all, no mail could be delivered.
pub type LoadedLimit = Int where it >= 1

pub data Options {
  // How long after its last turn an entity is saved, if it has to be, and unloaded.
  idle_after: Delay = 5m,
  // How long after its first unsaved change an entity is saved, even if it never goes idle. An open
  // turn puts that off until it ends. With 0s, every turn that changes it is followed by a save,
  // unless one has failed and is waiting to be tried again.
  save_after: Delay = 1m,
  // How long after a failed save it's tried again.
  retry_after: RetryDelay = 5s,
  // The most messages that may wait for one entity, or none for no limit. A call that loops back is
  // let in regardless, since it doesn't have to wait.
  mailbox_limit: MailboxLimit? = none,
  // The most entities that may be loaded or being loaded, or none for no limit.
  loaded_limit: LoadedLimit? = none,
}
