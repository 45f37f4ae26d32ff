// Mail that never lets up, in a directory that has too few places for it. Time stands still, so
// only making room can free a place.
import random
import sleepers { Directory, Options, Turn }

// The number is how many more calls deep a turn may go.
type Message = noise(Int) | probe

test "no mail waits for a place forever, whatever other mail comes and whatever is pinned" (
  seed: u64,
) {
  var rng = random.new(seed)
  limit = 1 + rng.below(4)
  crowd = limit + rng.below(4)
  now = MonotonicTime.distant_past()
  var directory = Directory<Int, Message>.new(Options { loaded_limit: limit })
  var running = List<(Turn<Int>, Message)>(), probes_run = 0
  for address in 0..crowd { directory.send(address, :noise(3)) }

  // Pins may take none of the places, some or all.
  for address in 0..each(0..=crowd) { directory.pin(address) }

  // One probe is under way at a time, to an entity that nothing else is sent to.
  directory.send(crowd, :probe)
  for _ in 0..5000 {
    match directory.next_order(now) {
      some(:load(load)) => directory.loaded(load)
      some(:save(save)) => directory.saved(save)
      some(:run(turn, message)) => running.push((turn, message))
      some(:resume(turn, _)) => {
        directory.send(turn.address, :noise(0))
        directory.finish(turn, :changed, now)
      }
      some(:unload(_) | :hand_back(_)) => {}
      none => {
        expect not running.is_empty()
        (turn, message) = running.swap_remove(rng.below(running.size))
        if message is :probe {
          probes_run += 1
          if probes_run == 3 { return }
          directory.send(crowd + probes_run, :probe)
          directory.finish(turn, :changed, now)
        } else if message is :noise(depth) and depth > 0 and rng.below(3) > 0 {
          directory.call(turn, rng.below(crowd), :noise(depth - 1))
        } else {
          directory.send(turn.address, :noise(3))
          directory.finish(turn, :changed, now)
        }
      }
    }

    expect directory.places_held() <= limit
  }

  panic("probe {probes_run} was never run")
}
