// The waiter's pattern. A place is a word's position in the whole table's order, counted from 0.
import ./words { Sound, Word }

// The sound that's ordered at place p lands on `destinations[p]`, and the one that's heard at
// place p came from `sources[p]`.
pub type Pattern { pub readonly sources: List<Size>, pub readonly destinations: List<Size> }
  claim @destinations.size == @sources.size
  claim every place, source in @sources {
    source < @sources.size and @destinations[source] == place
  }
  claim every place, landing in @destinations {
    landing < @sources.size and @sources[landing] == place
  }
  claim is_permutation(@sources.map(source => Int(source)), range_list(0, @sources.size))

// The pattern of a waiter who moves nothing.
pub fn Pattern.new(size: Size) -> Pattern {
  claim result.sources.size == size
  claim every place, source in result.sources { source == place }

  places = List.filled_by(size, place => Size(place))
  Pattern { sources: places, destinations: places }
}

// Has two places also trade the sounds that they're left with.
pub fn Pattern.trade(edit self, a: Size, b: Size) {
  require a < @sources.size and b < @sources.size
  claim @sources.size == (old @sources).size
  claim @sources[a] == (old @sources)[b] and @sources[b] == (old @sources)[a]
  claim every place, source in @sources {
    place == a or place == b or source == (old @sources)[place]
  }

  @sources.swap(a, b)
  @destinations[@sources[a]] = a
  @destinations[@sources[b]] = b
}

// Only proofs call this, since they can't edit a pattern.
pub fn Pattern.traded(take self, a: Size, b: Size) -> Pattern {
  require a < @sources.size and b < @sources.size
  claim never panics
  claim terminates

  @trade(a, b)
  self
}

// Returns what the waiter says when he's told these words.
pub fn Pattern.garble(self, words: [Word]) -> List<Word> {
  require words.size == @sources.size
  claim result.size == words.size
  claim every place, word in words { result[@destinations[place]].sound == word.sound }

  // No sound is added or lost, and no ending moves.
  claim is_permutation(result.map(word => word.sound), words.map(word => word.sound))
  claim every place, word in words { result[place].ending == word.ending }

  said = List.filled_by(words.size, place => Word {
    sound: words[@sources[place]].sound,
    ending: words[place].ending,
  })

  // Both lists of sounds are the same lookup, of two lists of places that are permutations.
  spec sounds = words.map(word => word.sound)
  spec moved = @sources.map(source => Int(source))
  spec unmoved = range_list(0, words.size)
  proof permutation_map(moved, unmoved, place => sounds.get(place) else Sound.b)
  prove said.map(word => word.sound) == moved.map(place => sounds.get(place) else Sound.b)
  said
}

// Returns what to tell the waiter so that he says these words.
pub fn Pattern.ungarble(self, words: [Word]) -> List<Word> {
  require words.size == @sources.size
  claim result.size == words.size
  claim @garble(result) == words

  List.filled_by(words.size, place => Word {
    sound: words[@destinations[place]].sound,
    ending: words[place].ending,
  })
}

// Each place sends its sound to the next one.
spec fn Pattern.is_path(self, places: [Size]) -> Bool {
  (every place in places { place < @sources.size })
    and every at in 1..places.size { @destinations[places[at - 1]] == places[at] }
}

// A path that visits no place twice, and whose last place sends its sound back to the first.
pub spec fn Pattern.is_loop(self, places: [Size]) -> Bool {
  places.size > 0
    and @is_path(places)
    and places.all_distinct(place => place)
    and @destinations[places[places.size - 1]] == places[0]
}

fn Pattern.loop_from(self, start: Size) -> List<Size> {
  require start < @sources.size
  claim terminates
  claim @is_loop(result) and result[0] == start

  var places: List<Size> = [start], place = @destinations[start]
  while place != start {
    invariant places.size > 0 and places[0] == start and @is_path(places)
    invariant place == @destinations[places[places.size - 1]]

    // No place is visited twice, so the walk is back at its start before the places run out.
    invariant places.all_distinct(visited => visited)
    decreases @sources.size - places.size

    places.push(place)
    proof pigeonhole_in_range(places, visited => visited, 0, @sources.size)
    place = @destinations[place]
  }

  places
}

// Returns each loop that sounds travel around, as its places in the order that they're visited.
pub fn Pattern.loops(self) -> List<List<Size>> {
  claim terminates
  claim every places in result { @is_loop(places) }

  // Every place is on one of the loops, and on no other.
  claim every place in 0..@sources.size {
    any places in result { places.has(place) }
  }

  claim every a in 0..result.size {
    every b in 0..a {
      every place in result[a] { not result[b].has(place) }
    }
  }

  var loops = List<List<Size>>()
  for start in 0..@sources.size {
    if loops.any(known => known.has(start)) { continue }
    places = @loop_from(start)
    prove every known in loops {
      every place in places { not known.has(place) }
    } by {
      stays_outside(self, known, places, places.size)
    }

    loops.push(places)
  }

  loops
}

// Only a loop's own places send their sounds into it, so a path that starts outside it stays there.
proof fn stays_outside(pattern: Pattern, known: [Size], path: [Size], steps: Int) {
  require pattern.is_loop(known) and pattern.is_path(path)
  require 1 <= steps <= path.size and not known.has(path[0])
  claim every at in 0..steps { not known.has(path[at]) }

  if steps > 1 { stays_outside(pattern, known, path, steps - 1) }
}
