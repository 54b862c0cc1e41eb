// The waiter's pattern. A place is a word's position in the whole table's order, counted from 0.
import ./words { Sound, Word }

// The sound that's ordered at place p lands on `destinations[p]`, and the one that's heard at
// place p came from `sources[p]`.
pub type Pattern { pub readonly sources: List<Size>, pub readonly destinations: List<Size> }
  claim @destinations.size == @sources.size
  claim every place, source in @sources {
    source < @sources.size and @destinations[source] == place
  }
  claim every place, landing in @destinations {
    landing < @sources.size and @sources[landing] == place
  }
  claim is_permutation(@sources.map(source => Int(source)), range_list(0, @sources.size))

// The pattern of a waiter who moves nothing.
pub fn Pattern.new(size: Size) -> Pattern {
  claim result.sources.size == size

  places = List.filled_by(size, place => Size(place))
  Pattern { sources: places, destinations: places }
}

// Has two places also trade the sounds that they're left with.
pub fn Pattern.trade(edit self, a: Size, b: Size) {
  require a < @sources.size and b < @sources.size
  claim @sources.size == (old @sources).size

  @sources.swap(a, b)
  @destinations[@sources[a]] = a
  @destinations[@sources[b]] = b
}

// Returns what the waiter says when he's told these words.
pub fn Pattern.garble(self, words: [Word]) -> List<Word> {
  require words.size == @sources.size
  claim result.size == words.size
  claim every place, word in words { result[@destinations[place]].sound == word.sound }

  // No sound is added or lost, and no ending moves.
  claim is_permutation(result.map(word => word.sound), words.map(word => word.sound))
  claim every place, word in words { result[place].ending == word.ending }

  said = List.filled_by(words.size, place => Word {
    sound: words[@sources[place]].sound,
    ending: words[place].ending,
  })

  // Both lists of sounds are the same lookup, of two lists of places that are permutations.
  spec sounds = words.map(word => word.sound)
  spec moved = @sources.map(source => Int(source))
  spec unmoved = range_list(0, words.size)
  proof permutation_map(moved, unmoved, place => sounds.get(place) else Sound.b)
  prove said.map(word => word.sound) == moved.map(place => sounds.get(place) else Sound.b)
  said
}

// Returns what to tell the waiter so that he says these words.
pub fn Pattern.ungarble(self, words: [Word]) -> List<Word> {
  require words.size == @sources.size
  claim result.size == words.size
  claim @garble(result) == words

  List.filled_by(words.size, place => Word {
    sound: words[@destinations[place]].sound,
    ending: words[place].ending,
  })
}

// Returns each loop that sounds travel around, as its places in the order that they're visited.
pub fn Pattern.loops(self) -> List<List<Size>> {
  var loops = List<List<Size>>()
  for start in 0..@sources.size {
    if loops.any(known => known.has(start)) { continue }
    var places: List<Size> = [start], place = @destinations[start]
    while place != start {
      places.push(place)
      place = @destinations[place]
    }

    loops.push(places)
  }

  loops
}
