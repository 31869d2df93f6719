// The invented processor's instructions, and how each is written as four bytes:
//
//   1 byte    the opcode
//   1 byte    two registers, x in the high four bits and y in the low four
//   2 bytes   a number, high byte first, or a third register
//
// Whatever an instruction doesn't use has to be zero.

pub const register_count = 16

pub type Word = i32
pub type Register = u8 where it < register_count

// Register 0 always holds zero. Writing to it does nothing, so no instruction ever waits for it.
pub const zero_register: Register = 0

// The operands that an instruction has.
pub table Form | writes: Bool | reads_left: Bool | reads_right: Bool {
  bare         | false        | false            | false
  registers    | true         | true             | true
  immediate    | true         | true             | false
  load         | true         | true             | false
  store        | false        | true             | true
  branch       | false        | true             | true
  link         | true         | false            | false
  indirect     | false        | true             | false
}

pub table Op  | opcode: u8 | mnemonic: Str | form: Form {
  nop         | 0x00       | "nop"         | :bare
  halt        | 0x01       | "halt"        | :bare
  add         | 0x10       | "add"         | :registers
  subtract    | 0x11       | "sub"         | :registers
  multiply    | 0x12       | "mul"         | :registers
  bit_and     | 0x13       | "and"         | :registers
  bit_or      | 0x14       | "or"          | :registers
  bit_xor     | 0x15       | "xor"         | :registers
  shift_left  | 0x16       | "shl"         | :registers
  shift_right | 0x17       | "shr"         | :registers
  add_number  | 0x20       | "addi"        | :immediate
  load        | 0x30       | "lw"          | :load
  store       | 0x31       | "sw"          | :store
  if_equal    | 0x40       | "beq"         | :branch
  if_unequal  | 0x41       | "bne"         | :branch
  if_less     | 0x42       | "blt"         | :branch
  jump_link   | 0x50       | "jal"         | :link
  jump_back   | 0x51       | "jr"          | :indirect
}

// An operand that the instruction doesn't have is register 0. That lets the pipeline find what
// depends on what by comparing registers, without looking at the opcode.
pub data Instruction {
  op: Op,
  dest: Register = zero_register,
  left: Register = zero_register,
  right: Register = zero_register,
  number: Word = 0,
}
  where op.form.writes or dest == zero_register,
    op.form.reads_left or left == zero_register,
    op.form.reads_right or right == zero_register,
    -32_768 <= number <= 65_535

// How many of its operands depend on what's written to this register.
pub fn Instruction.uses_of(self, register: Register) -> Int {
  if register == zero_register { 0 } else { Int(@left == register) + Int(@right == register) }
}

// Whether it has to stall when it's just behind `ahead`. A load has its value only after the memory
// stage, which is too late for the next instruction's execute. But a store doesn't need its own
// value until memory, so it doesn't wait for that.
pub fn Instruction.waits_for(self, ahead: Instruction) -> Bool {
  if ahead.op != :load or ahead.dest == zero_register { return false }
  @left == ahead.dest or (@right == ahead.dest and @op != :store)
}

pub table Flaw   | message: Str {
  unknown_opcode | "has an unknown opcode"
  stray_bits     | "has bits set that it doesn't use"
}

pub fn decode(word: u32) -> Instruction fails Flaw {
  op = Op.all.first_where(op => op.opcode == word >> 24) else fail :unknown_opcode
  if word & unused_bits(op.form) != 0 { fail :stray_bits }

  x = Register((word >> 20) & 15)
  y = Register((word >> 16) & 15)
  signed = Word(i16.wrap(word))
  target = Word(u16.wrap(word))
  match op.form {
    :bare => Instruction { op }
    :registers => Instruction { op, dest: x, left: y, right: Register(word & 15) }
    :immediate | :load => Instruction { op, dest: x, left: y, number: signed }
    :store => Instruction { op, left: y, right: x, number: signed }
    :branch => Instruction { op, left: x, right: y, number: target }
    :link => Instruction { op, dest: x, number: target }
    :indirect => Instruction { op, left: x }
  }
}

table unused_bits(form: Form) -> u32 {
  :bare                                    => 0x00ff_ffff
  :registers                               => 0x0000_fff0
  :link                                    => 0x000f_0000
  :indirect                                => 0x000f_ffff
  :immediate or :load or :store or :branch => 0
}

// The numbers that an instruction has room for.
pub data Limits { low: Word, high: Word }

pub fn Limits.has(self, number: Int) -> Bool { @low <= number <= @high }

pub table limits_of(form: Form) -> Limits {
  :immediate or :load or :store    => Limits { low: -32_768, high: 32_767 }
  :branch or :link                 => Limits { low: 0, high: 65_535 }
  :bare or :registers or :indirect => Limits { low: 0, high: 0 }
}

// An instruction's parts, with its registers in the order that they're written and stored.
pub data Fields {
  op: Op,
  x: Register = zero_register,
  y: Register = zero_register,
  z: Register = zero_register,
  number: Int = 0,
} where limits_of(op.form).has(number), op.form == :registers or z == zero_register

pub fn encode(fields: Fields) -> u32 {
  // Each field can be read back, so none is cut or spills into another.
  claim result >> 24 == fields.op.opcode
  claim (result >> 20) & 15 == fields.x and (result >> 16) & 15 == fields.y
  claim match fields.op.form {
    :registers => u16.wrap(result) == fields.z
    :immediate | :load | :store => i16.wrap(result) == fields.number
    :branch | :link | :bare | :indirect => u16.wrap(result) == fields.number
  }

  Fields { op, x, y, z, number } = fields
  low = if op.form == :registers { u16(z) } else { u16.wrap(number) }  // It's two's complement.
  (u32(op.opcode) << 24) | (u32(x) << 20) | (u32(y) << 16) | u32(low)
}

Instruction is Shown {
  fn text(self) -> Text {
    name = @op.mnemonic
    match @op.form {
      :bare => "{name}"
      :registers => "{name} r{@dest}, r{@left}, r{@right}"
      :immediate => "{name} r{@dest}, r{@left}, {@number}"
      :load => "{name} r{@dest}, {@number}(r{@left})"
      :store => "{name} r{@right}, {@number}(r{@left})"
      :branch => "{name} r{@left}, r{@right}, {@number}"
      :link => "{name} r{@dest}, {@number}"
      :indirect => "{name} r{@left}"
    }
  }
}
