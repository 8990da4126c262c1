// The Mersenne Twister, seeded and drawn from as Python's random.Random is. hard_rings.stet says
// why.

pub type Twister { words: List<u32>, drawn: Size = 0 }

const word_count = 624

pub fn Twister.new(seed: u32) -> Twister {
  var words: List<u32> = [19650218]
  for i in 1..word_count { words.push((1812433253 *% fold(words[i - 1])) +% u32(i)) }

  var at = 1
  for turn in 0..2 * word_count - 1 {
    words[at] = if turn < word_count {
      (words[at] ^ (fold(words[at - 1]) *% 1664525)) +% seed
    } else {
      (words[at] ^ (fold(words[at - 1]) *% 1566083941)) -% u32(at)
    }

    at = at % (word_count - 1) + 1
    if at == 1 { words[0] = words[word_count - 1] }
  }

  words[0] = 0x8000_0000
  Twister { words }
}

fn fold(word: u32) -> u32 { word ^ (word >> 30) }

fn Twister.next(edit self) -> u32 {
  at = @drawn % word_count
  @drawn += 1
  joined = (@words[at] & 0x8000_0000) | (@words[(at + 1) % word_count] & 0x7fff_ffff)
  @words[at] = @words[(at + 397) % word_count] ^ (joined >> 1) ^ ((joined & 1) * 0x9908_b0df)

  var word = @words[at]
  word ^= word >> 11
  word ^= (word <<% 7) & 0x9d2c_5680
  word ^= (word <<% 15) & 0xefc6_0000
  word ^ (word >> 18)
}

pub fn Twister.below(edit self, count: Int) -> Int {
  loop {
    drawn = Int(@next() >> u32(count).leading_zeros())
    if drawn < count { return drawn }
  }
}

// Python's random() < .5, which draws two words.
pub fn Twister.toss(edit self) -> Bool {
  is_low = @next() >> 31 == 0
  _ = @next()
  is_low
}
