// What the places know of one entity that holds a place, and whether it could leave.
import ./counters { next_number }
import ./orders { Chain }

internal type Stage =
  | loading
  // It has an open turn, and one is running here or is about to be.
  | going
  // It has an open turn, which can't go on until something happens at another entity.
  | blocked
  // The rest are between turns. In this one its last save failed, and no retry has succeeded.
  | retrying
  | saving
  // It's in the agenda's line, for its mail or for a save that's overdue.
  | ready
  // It has nothing to do until its alarm.
  | resting

// What an entity is doing with its place.
internal data Activity {
  stage: Stage,
  // The chain that has a turn open there.
  holder: Chain?,
  // How many turns have to end for its mail to be done. Calls that loop back come and go within one
  // such turn, so they aren't counted.
  turns_to_go: Size,
  is_last_mail_a_call: Bool,
}

internal type TurnNumber = Int where it >= 0

internal data Seat {
  stage: Stage = :loading,
  pin_holds: Bool,
  // How many turns have to end for all its mail to be done, for the last call in that to be, and
  // before it may leave.
  turns_to_go: Size = 0,
  turns_to_last_call: Size = 0,
  turns_to_stay: Size = 0,
  // Turns are numbered as they're reported finished.
  last_turn: TurnNumber = 0,
}

// Brings the seat up to date after one change to its entity. Returns whether that was a new call
// which the entity wasn't loaded for.
internal fn Seat.note(edit self, activity: Activity, edit turns_ended: TurnNumber) -> Bool {
  was = self
  @stage = activity.stage
  @turns_to_go = activity.turns_to_go
  if was.stage is :loading {
    // If it could leave before this mail had run, two entities might swap a place forever.
    @turns_to_stay = @turns_to_go
  } else if @turns_to_go < was.turns_to_go {
    turns_ended = next_number(turns_ended)
    @last_turn = turns_ended
    if @turns_to_stay > 0 { @turns_to_stay -= 1 }
    if @turns_to_last_call > 0 { @turns_to_last_call -= 1 }
  } else if @turns_to_go > was.turns_to_go and activity.is_last_mail_a_call {
    @turns_to_last_call = @turns_to_go
    return true
  }

  false
}

internal fn Seat.staying_for_calls(self) -> Seat {
  Seat { ..self, turns_to_stay: max(@turns_to_stay, @turns_to_last_call) }
}

internal fn Seat.has_mail(self) -> Bool { @turns_to_go > 0 }

// Whether it has yet to finish the mail that it was loaded for, or calls that it's staying for.
internal fn Seat.has_to_stay(self) -> Bool { @stage is :loading or @turns_to_stay > 0 }

// Of the entities that can leave, the one with the lowest rank goes first. Idle ones go ahead of
// all those with mail.
internal fn Seat.rank(self) -> Int? {
  can_leave = @stage is :resting or (@stage is :saving | :ready and not @has_to_stay())
  if not can_leave { return none }
  if @has_mail() { @last_turn } else { Int.min_value() + @last_turn }
}

// This is only for claims.
internal spec fn Seat.is_sound(self) -> Bool { @stage is not :resting or not @has_mail() }
