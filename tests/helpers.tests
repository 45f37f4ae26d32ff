import sleepers { CallEnd, Directory, Load, Reason, Save, Turn, Undelivered }

pub type Rooms = Directory<Text, Text>

// A test's clock is simulated, and moves only by `pass`.
pub fn now() -> MonotonicTime { Clock.monotonic() }
pub fn pass(time: Duration) { expect Timer.sleep(time) is :woke }

// Each of these takes the directory's next order, and expects it to be the one described.

pub fn expect_load(edit rooms: Rooms, address: Str) -> Load<Text> {
  order = rooms.next_order(now())
  some(:load(load)) = order else panic("expected a load of {address}")
  expect load.address == address
  load
}

pub fn expect_run(edit rooms: Rooms, address: Str, message: Str) -> Turn<Text> {
  order = rooms.next_order(now())
  some(:run(turn, delivered)) = order else panic("expected {address} to run {message}")
  expect turn.address == address and delivered == message
  turn
}

// Returns the turn's new ticket.
pub fn expect_resume(edit rooms: Rooms, turn: Turn<Text>, end: CallEnd) -> ignorable Turn<Text> {
  order = rooms.next_order(now())
  some(:resume(resumed, ended)) = order else panic("expected {turn.address} to resume")
  expect (resumed.address, resumed.id, ended) == (turn.address, turn.id, end)
  resumed
}

pub fn expect_save(edit rooms: Rooms, address: Str) -> Save<Text> {
  order = rooms.next_order(now())
  some(:save(save)) = order else panic("expected a save of {address}")
  expect save.address == address
  save
}

pub fn expect_unload(edit rooms: Rooms, address: Str) {
  expect rooms.next_order(now()) == :unload(address)
}

pub fn expect_hand_back(edit rooms: Rooms, to: Str, message: Str, reason: Reason) {
  expect rooms.next_order(now()) == :hand_back(Undelivered<Text, Text> { to, message, reason })
}

pub fn expect_nothing(edit rooms: Rooms) { expect rooms.next_order(now()) is none }

// Sends a message to a sleeping entity, and returns the turn that handles it.
pub fn wake(edit rooms: Rooms, address: Str, message: Str) -> Turn<Text> {
  rooms.send(address, message)
  rooms.loaded(expect_load(edit rooms, address))
  expect_run(edit rooms, address, message)
}

// Calls a sleeping entity, and returns the turn that handles the call.
pub fn call_and_wake(
  edit rooms: Rooms,
  caller: Turn<Text>,
  address: Str,
  message: Str,
) -> Turn<Text> {
  rooms.call(caller, address, message)
  rooms.loaded(expect_load(edit rooms, address))
  expect_run(edit rooms, address, message)
}
