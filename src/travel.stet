// How long it takes to get from one location to another.
import ./names { Name }

pub type Minutes = u32

// The keys are those of the two locations' names.
pub type Travel { routes: Map<(Text, Text), Minutes> }

pub fn Travel.new() -> Travel { Travel { routes: Map() } }

// Returns false, and changes nothing, if the time in this direction is already settled.
pub fn Travel.add(edit self, from: Name, to: Name, minutes: Minutes) -> Bool {
  claim result == (from.key != to.key and not (old @routes).has((from.key, to.key)))
  claim if result { @minutes(from, to) == minutes } else { identical(self, old self) }

  if from.key == to.key or @routes.has((from.key, to.key)) { return false }
  @routes[(from.key, to.key)] = minutes
  true
}

// A route serves both directions, unless the way back has a time of its own. Returns none if
// neither is known, since a guess of 0 could pass a turnaround that's short.
pub fn Travel.minutes(self, from: Name, to: Name) -> Minutes? {
  // The claims about turnarounds call this too, so they wouldn't notice a slip in it.
  claim if from.key == to.key {
    result == 0
  } else if @routes.has((from.key, to.key)) {
    result == @routes.get((from.key, to.key))
  } else {
    result == @routes.get((to.key, from.key))
  }

  if from.key == to.key { return 0 }
  @routes.get((from.key, to.key)) else @routes.get((to.key, from.key))
}
