// Makes programs for other tests.
import random
import ./assembly
import ./hex
import ./instruction { Word }
import ./machine { Memory, blank_memory }
import ./source { Source }

pub fn bytes_of(words: [u32]) -> List<u8> { words.flat_map(word => copy word.be_bytes()[..]) }

pub fn from_hex(text: [u8]) -> List<u8> {
  var decoder = hex.Decoder()
  decoder.add(text)
  decoder.finish()
}

pub fn from_assembly(text: [u8]) -> Source {
  var assembler = assembly.Assembler()
  assembler.add(text)
  assembler.finish()
}

// Breaks the text up as a slow pipe might.
pub fn random_pieces(text: [u8], edit rng: random.Rng) -> List<List<u8>> {
  var pieces = List<List<u8>>(), at = 0
  while at < text.size {
    piece = text[at..].first_items(rng.between(1, 4))
    pieces.push(piece)
    at += piece.size
  }

  pieces
}

fn word(opcode: Int, x: Int, y: Int, n: Int) -> u32 {
  u32((opcode << 24) | (x << 20) | (y << 16) | (n & 0xffff))
}

// It mostly uses four registers, so that neighbors often depend on each other.
pub fn random_program(seed: u64, min_size: Int = 1) -> List<u8> {
  var rng = random.new(seed), words = List<u32>()
  size = rng.between(min_size, 23)
  for _ in 0..size {
    registers = if rng.below(8) == 0 { 16 } else { 4 }
    (x, y, z) = (rng.below(registers), rng.below(registers), rng.below(registers))
    base = if rng.below(2) == 0 { 0 } else { y }  // This keeps most accesses inside memory.
    words.push(match rng.below(56) {
      0 => word(0x00, 0, 0, 0)
      1 => word(0x20, x, y, rng.below(1 << 16))
      2 => word(0x01, 0, 0, 0)
      3 => word(0x50, x, 0, rng.below(size + 2))
      4 => word(0x51, x, 0, 0)
      5..=9 => word(0x40 + rng.below(3), x, y, rng.below(size + 2))
      10..=19 => word(0x20, x, y, rng.below(5) - 1)
      20..=27 => word(0x30, x, base, rng.below(3))
      28..=35 => word(0x31, x, base, rng.below(3))
      else => word(0x10 + rng.below(8), x, y, z)
    })
  }

  bytes_of(words)
}

// It ends with a jump back to the start, which may be all that it has.
pub fn repeating_program(seed: u64) -> List<u8> {
  random_program(seed, min_size: 0) + [0x50, 0, 0, 0]
}

// The words that memory starts with, by their places.
pub type Data = Map<Int, Int>

pub fn memory_with(words: Data) -> Memory {
  var memory = blank_memory()
  for place, value in words { memory[place] = Word(value) }
  memory
}

// It has most of the words that random programs use, and a few from anywhere. Most values are
// small, so that they can be addresses too.
pub fn random_data(seed: u64) -> Data {
  var rng = random.new(~seed), words = Data()
  for place in [0, 1, 2, 3, 4, 300, 301, rng.below(65_536), 65_535] {
    value = if rng.below(4) == 0 { rng.below(1 << 32) - (1 << 31) } else { rng.below(6) - 1 }
    if rng.below(4) != 0 { words[place] = value }
  }

  words
}

// Writes loops of the kinds that students do, with arrays, sums, calls and branches on the data.
// r1 to r3 count passes, r4 to r9 are worked on, r10 to r12 are limits, r13 and r14 stay as they
// are, and r15 is the link.
type Writer { rng: random.Rng, words: List<u32> = [], calls: List<Int> = [] }

fn Writer.emit(edit self, opcode: Int, x: Int, y: Int, n: Int) {
  @words.push(word(opcode, x, y, n))
}

// Points the jump at this address to the next instruction that's written.
fn Writer.land(edit self, jump: Int) { @words[jump] |= u32(@words.size) }

fn Writer.pick(edit self, choices: [Int]) -> Int { choices[@rng.below(choices.size)] }

fn Writer.worked(edit self) -> Int {
  if @rng.below(30) == 0 { 0 } else { 4 + @rng.below(6) }
}

fn Writer.operand(edit self, counter: Int) -> Int {
  if @rng.below(3) == 0 { @pick([0, 1, counter, counter, 13, 14]) } else { @worked() }
}

// Loads or stores a word at a counter, at a fixed place or, now and then, at whatever r9 says.
fn Writer.access(edit self, opcode: Int, register: Int, counter: Int) {
  base = if @rng.below(60) == 0 { 9 } else { @pick([0, 1, counter, counter, counter, counter]) }
  @emit(opcode, register, base, @pick([0, 1, 1, 2, 3, 40, 300, 301]))
}

fn Writer.statement(edit self, counter: Int, depth: Int) {
  (x, y, z) = (@worked(), @operand(counter), @operand(counter))
  match @rng.below(if depth > 0 { 21 } else { 14 }) {
    0..=2 => @access(0x30, x, counter)
    3 => @access(0x31, y, counter)
    4..=6 => @emit(0x10 + @rng.below(8), x, y, z)
    7 => @emit(0x10 + @rng.below(2), x, x, z)
    8 => @emit(0x20, x, @pick([0, x, y]), @pick([0, 1, -1, 7, 32_767]))
    9 => {
      // It looks a value up in a table.
      @emit(0x13, 9, y, 14)
      @emit(0x30, x, 9, @pick([0, 500]))
    }
    10 => {
      // It adds to a word of memory.
      (base, offset) = (@pick([0, counter]), @pick([0, 2, 600]))
      @emit(0x30, x, base, offset)
      @emit(0x10, x, x, z)
      @emit(0x31, x, base, offset + @pick([0, 0, 1]))
    }
    11 => {
      // It keeps the larger or the smaller of two values.
      (a, b) = if @rng.below(2) == 0 { (x, y) } else { (y, x) }
      @emit(0x42, a, b, @words.size + 2)
      @emit(0x10, x, y, 0)
    }
    12 => {
      // It puts two neighbors in order.
      a = @pick([0, 1])
      @emit(0x30, 4, counter, a)
      @emit(0x30, 5, counter, 1 - a)
      @emit(0x42, 4, 5, @words.size + 3)
      @emit(0x31, 5, counter, a)
      @emit(0x31, 4, counter, 1 - a)
    }
    13 => {
      // It sets a flag on one way of a branch, and then tests it.
      if @rng.below(2) == 0 { @emit(0x20, x, 0, 0) } else { @emit(0x13, x, y, 14) }
      @emit(0x40 + @rng.below(3), y, z, @words.size + 2)
      @emit(0x20, x, 0, 1)
      @emit(0x40 + @rng.below(2), x, 0, @words.size + 2)
      @emit(0x10, 8, 8, counter)
    }
    14 | 15 => {
      // The subroutine may skip the instruction after its call.
      @calls.push(@words.size)
      @emit(0x50, 15, 0, 0)
      @emit(0x20, x, x, 1)
    }
    16 => {
      // Each way of a branch has a call, and the two may share a subroutine.
      @emit(0x42, y, z, @words.size + 4)
      @calls.extend([@words.size, @words.size + 3])
      @emit(0x50, 15, 0, 0)
      @emit(0x20, x, x, 1)
      @emit(0x50, 0, 0, @words.size + 3)
      @emit(0x50, 15, 0, 0)
      @emit(0x20, x, x, -1)
    }
    else => @choice(counter, depth)
  }
}

fn Writer.block(edit self, counter: Int, depth: Int, max_size: Int) {
  for _ in 0..=@rng.below(max_size) { @statement(counter, depth) }
}

fn Writer.choice(edit self, counter: Int, depth: Int) {
  branch = @words.size
  @emit(@pick([0x40, 0x41, 0x42, 0x42]), @operand(counter), @operand(counter), 0)
  @block(counter, depth - 1, 2)
  if @rng.below(2) == 0 { return @land(branch) }

  over = @words.size
  @emit(0x50, 0, 0, 0)
  @land(branch)
  @block(counter, depth - 1, 2)
  @land(over)
}

// Counts up or down, with its test at the top or the bottom, and sometimes has another way out.
fn Writer.counted_loop(edit self, counter: Int, passes: Int) {
  step = @pick([1, 1, 1, 1, -1, -1, 2, 3])
  limit = 9 + counter
  start = @rng.below(3) + if step < 0 { passes } else { 0 }
  @emit(0x20, counter, 0, start)
  @emit(0x20, limit, 0, start + step * passes)

  head = @words.size
  var exits = List<Int>()
  is_tested_first = @rng.below(3) == 0
  if is_tested_first {
    exits.push(@words.size)
    @emit(0x40, counter, limit, 0)
  }

  @block(counter, 2, 3)
  if counter < 3 and @rng.below(4) == 0 {
    @counted_loop(counter + 1, 1 + @rng.below(@pick([4, 20])))
  }

  if @rng.below(6) == 0 {
    exits.push(@words.size)
    @emit(0x40 + @rng.below(3), @operand(counter), @operand(counter), 0)
  }

  @emit(0x20, counter, counter, step)
  if is_tested_first {
    @emit(0x50, 0, 0, head)
  } else if @rng.below(2) == 0 {
    @emit(0x41, counter, limit, head)
  } else if step > 0 {
    @emit(0x42, counter, limit, head)
  } else {
    @emit(0x42, limit, counter, head)
  }

  for exit in exits { @land(exit) }
}

// It fills some memory with random numbers, and then runs a few loops over and over.
pub fn looping_program(seed: u64) -> List<u8> {
  var writer = Writer { rng: random.new(seed) }
  writer.emit(0x20, 13, 0, writer.pick([1, 3, -2, 25_173]))
  writer.emit(0x20, 14, 0, writer.pick([1, 7, 63]))
  writer.emit(0x20, 10, 0, 150)
  writer.emit(0x20, 5, 0, 25_173)
  writer.emit(0x20, 6, 0, writer.pick([0, 16, 29]))
  writer.words.extend([0x12_44_0005, 0x20_44_3619, 0x17_74_0006, 0x31_71_0000, 0x20_11_0001])
  writer.emit(0x42, 1, 10, 5)

  start = writer.words.size
  for _ in 0..=writer.rng.below(2) { writer.counted_loop(1, 1 + writer.rng.below(150)) }
  writer.emit(0x50, 0, 0, start)

  // Half of the subroutines keep their link in memory, and some add 0 or 1 to it.
  var entry: Int? = none
  for call in copy writer.calls {
    if entry is some(earlier) and writer.rng.below(2) == 0 {
      writer.words[call] |= u32(earlier)
      continue
    }

    entry = writer.words.size
    writer.land(call)
    is_link_saved = writer.rng.below(2) == 0
    if is_link_saved { writer.emit(0x31, 15, 0, 900) }
    writer.block(1, 0, 2)
    if is_link_saved { writer.emit(0x30, 15, 0, 900) }
    if writer.rng.below(3) == 0 {
      writer.emit(0x20, 9, 0, writer.pick([0, 5]))
      writer.emit(0x17, 8, writer.pick([1, 4]), 9)
      writer.emit(0x20, 9, 0, 1)
      writer.emit(0x13, 9, 8, 9)
      writer.emit(0x10, 15, 15, 9)
    }

    writer.emit(0x51, 15, 0, 0)
  }

  bytes_of(writer.words)
}
