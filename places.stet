// Counts the entities that hold a place in memory.

// An entity holds a place from its load order until its unload order, or until its load fails.
internal type Places { internal readonly held: Int = 0 }

internal fn Places.new() -> Places { Places {} }
internal fn Places.admit(edit self) { @held += 1 }
internal fn Places.release(edit self) { @held -= 1 }
