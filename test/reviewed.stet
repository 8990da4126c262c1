// The large rings of REVIEWS.md. Its recipes are in Python, so these draw the same random numbers.
import /src/occupancy { Channel, Lightpath, NewLightpath, Node, Occupancy }

// Python's random.Random, which is the Mersenne Twister.
type Twister { words: List<u32>, drawn: Size = 0 }

const word_count = 624

fn Twister.new(seed: u32) -> Twister {
  var words: List<u32> = [19650218]
  for i in 1..word_count { words.push((1812433253 *% fold(words[i - 1])) +% u32(i)) }

  var at = 1
  for turn in 0..2 * word_count - 1 {
    words[at] = if turn < word_count {
      (words[at] ^ (fold(words[at - 1]) *% 1664525)) +% seed
    } else {
      (words[at] ^ (fold(words[at - 1]) *% 1566083941)) -% u32(at)
    }

    at = at % (word_count - 1) + 1
    if at == 1 { words[0] = words[word_count - 1] }
  }

  words[0] = 0x8000_0000
  Twister { words }
}

fn fold(word: u32) -> u32 { word ^ (word >> 30) }

fn Twister.next(edit self) -> u32 {
  at = @drawn % word_count
  @drawn += 1
  joined = (@words[at] & 0x8000_0000) | (@words[(at + 1) % word_count] & 0x7fff_ffff)
  @words[at] = @words[(at + 397) % word_count] ^ (joined >> 1) ^ ((joined & 1) * 0x9908_b0df)

  var word = @words[at]
  word ^= word >> 11
  word ^= (word <<% 7) & 0x9d2c_5680
  word ^= (word <<% 15) & 0xefc6_0000
  word ^ (word >> 18)
}

fn Twister.below(edit self, count: Int) -> Int {
  loop {
    drawn = Int(@next() >> u32(count).leading_zeros())
    if drawn < count { return drawn }
  }
}

// Python's random() < .5, which draws two words.
fn Twister.toss(edit self) -> Bool {
  is_low = @next() >> 31 == 0
  _ = @next()
  is_low
}

// Returns a random channel that's free on these links, and marks it as lit there.
fn Twister.take_channel(edit self, edit lit: List<u64>, links: u64) -> Channel? {
  var free = List<Channel>()
  for channel in 1..lit.size {
    if lit[channel] & links == 0 { free.push(channel) }
  }

  if free.is_empty() { return none }
  channel = free[@below(free.size)]
  lit[channel] |= links
  channel
}

fn links_from(first: Node, count: Int, nodes: Int) -> u64 {
  var links: u64 = 0
  for i in 0..count { links |= u64(1) << ((first - 1 + i) % nodes) }
  links
}

// The second review's ring: 32 nodes and 96 channels of two-link lightpaths, wanting x 1 to 17.
pub fn aged_ring(seed: u32) -> Occupancy {
  var rng = Twister(seed), lit = List.filled(97, u64(0)), lightpaths = List<Lightpath>()
  for _ in 0..1300 {
    from = 1 + rng.below(32)
    channel = rng.take_channel(edit lit, links_from(from, 2, nodes: 32)) else continue
    (id, to) = ("p{lightpaths.size}", (from + 1) % 32 + 1)
    lightpaths.push(Lightpath { id, from, to, direction: :clockwise, channel })
  }

  x = NewLightpath { id: "x", from: 1, to: 17, direction: :clockwise }
  Occupancy { nodes: 32, channels: 96, lightpaths, wanted: [x] }
}

// The first review's ring: 48 nodes and 512 channels, with a lightpath fixed on each that's in use.
pub fn heavily_fixed_ring(seed: u32 = 18098179) -> Occupancy {
  var rng = Twister(seed), lit = List.filled(507, u64(0)), lightpaths = List<Lightpath>()
  var shortest = Map<Channel, (Int, Size)>()  // Link 1 doesn't count toward a lightpath's length.
  for count in [4, 24, 701, 2] { _ = rng.below(count) }
  for _ in 0..1225 {
    (first, size, is_clockwise) = (1 + rng.below(48), 1 + rng.below(25), rng.toss())
    (end, links) = ((first + size - 1) % 48 + 1, links_from(first, size, nodes: 48))
    channel = rng.take_channel(edit lit, links) else continue
    entry = (if links == 1 { 99 } else { Int((links >> 1).count_ones()) }, lightpaths.size)
    if entry <= (shortest.get(channel) else entry) { shortest[channel] = entry }
    id = long_id("p{lightpaths.size.zero_pad(4)}")
    lightpaths.push(
      if is_clockwise {
        Lightpath { id, from: first, to: end, direction: :clockwise, channel }
      } else {
        Lightpath { id, from: end, to: first, direction: :counterclockwise, channel }
      }
    )
  }

  for _, (_, path) in shortest { lightpaths[path].fixed = true }
  for i in 1..=6 {
    stuck = Lightpath {
      id: long_id("m{i}"),
      from: 2,
      to: 1,
      direction: :clockwise,
      channel: 506 + i,
    }

    lightpaths.push(Lightpath { ..stuck, id: long_id("f{i}"), from: 1, to: 2, fixed: true })
    lightpaths.push(stuck)
  }

  Occupancy { nodes: 48, channels: 512, lightpaths }
}

fn long_id(start: Str) -> Text { start.pad_end(64, 'x') }
