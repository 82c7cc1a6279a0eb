// The invented machine's instruction set. An instruction is one aligned, little-endian word:
//
//   bits 0 to 7    the opcode, which is never 0, so that running into empty memory is a fault
//   bits 8 to 11   register a
//   bits 12 to 15  register b
//   bits 16 to 31  the operand: a number, an address or a third register
//
// Bits that an instruction doesn't use must be 0, so each instruction has just one encoding.

must not panic

pub const memory_bytes = 1 << 16
pub const memory_words = memory_bytes / 4

// The address of a word's first byte.
pub type Address = u16 where it % 4 == 0
pub type Register = u8 where it < 16

// Which operands an instruction has.
pub table Form | used_bits: u32 | syntax: Str {
  bare         | 0x0000_00ff    | "no operands"
  register     | 0x0000_0fff    | "REGISTER"
  registers    | 0x000f_ffff    | "REGISTER, REGISTER, REGISTER"
  constant     | 0xffff_0fff    | "REGISTER, NUMBER"
  signed       | 0xffff_ffff    | "REGISTER, REGISTER, NUMBER"
  unsigned     | 0xffff_ffff    | "REGISTER, REGISTER, NUMBER"
  shift        | 0x001f_ffff    | "REGISTER, REGISTER, NUMBER"
  memory       | 0xffff_ffff    | "REGISTER, OFFSET(REGISTER)"
  branch       | 0xfffc_ffff    | "REGISTER, REGISTER, TARGET"
  target       | 0xfffc_00ff    | "TARGET"
}

// An opcode is its row's number, counting from 1, so add new rows at the end.
pub table Op         | mnemonic: Str | form: Form {
  halt               | "halt"        | :bare
  output             | "out"         | :register
  add                | "add"         | :registers
  subtract           | "sub"         | :registers
  multiply           | "mul"         | :registers
  divide             | "div"         | :registers
  remainder          | "rem"         | :registers
  bit_and            | "and"         | :registers
  bit_or             | "or"          | :registers
  bit_xor            | "xor"         | :registers
  load_immediate     | "li"          | :constant
  add_immediate      | "addi"        | :signed
  and_immediate      | "andi"        | :unsigned
  shift_left         | "shl"         | :shift
  shift_right        | "shr"         | :shift
  load_word          | "lw"          | :memory
  load_byte          | "lb"          | :memory
  store_word         | "sw"          | :memory
  store_byte         | "sb"          | :memory
  branch_if_equal    | "beq"         | :branch
  branch_if_unequal  | "bne"         | :branch
  branch_if_less     | "blt"         | :branch
  branch_if_at_least | "bge"         | :branch
  jump               | "jmp"         | :target
  call               | "call"        | :target
  return_to_caller   | "ret"         | :bare
  jump_to_register   | "jr"          | :register
}

pub data Instruction { op: Op, a: Register = 0, b: Register = 0, operand: u16 = 0 }

// An instruction, and the address that it was fetched from.
pub data Step { address: Address, instruction: Instruction }

// Whether it's a conditional branch.
pub fn Instruction.is_branch(self) -> Bool { @op.form is :branch }

// The third register, for an instruction that has one.
pub fn Instruction.c(self) -> Register { u8(@operand % 16) }

pub fn Instruction.signed_operand(self) -> i32 { i16.wrap(@operand) }

pub fn Instruction.encode(self) -> u32 {
  u32(Int(@op) + 1) | (u32(@a) << 8) | (u32(@b) << 12) | (u32(@operand) << 16)
}

// Returns none if the word isn't an instruction.
pub fn decode(word: u32) -> Instruction? {
  // Decoding loses nothing, so two different words are never taken for the same instruction.
  claim if result is some(instruction) { instruction.encode() == word }

  op = try Op.all.get(Int(word & 0xff) - 1)
  if word & ~op.form.used_bits != 0 { return none }
  Instruction { op, a: u8((word >> 8) & 15), b: u8((word >> 12) & 15), operand: u16(word >> 16) }
}

pub fn address_text(address: u16) -> Text { "0x{address.hex(4)}" }

// An instruction is shown as it's written in assembly.
pub Instruction is Shown {
  fn text(self) -> Text {
    name = @op.mnemonic
    match @op.form {
      :bare => name
      :register => "{name} r{@a}"
      :registers => "{name} r{@a}, r{@b}, r{@c()}"
      :constant => "{name} r{@a}, {@operand}"
      :signed => "{name} r{@a}, r{@b}, {@signed_operand()}"
      :unsigned | :shift => "{name} r{@a}, r{@b}, {@operand}"
      :memory => "{name} r{@a}, {@signed_operand()}(r{@b})"
      :branch => "{name} r{@a}, r{@b}, {address_text(@operand)}"
      :target => "{name} {address_text(@operand)}"
    }
  }
}
