// The machine as a program sees it: registers, memory and the program counter. It knows nothing
// about fetching, so a fetch unit can only affect it by the instructions that it passes to
// `execute`.
import ./isa { Address, Instruction, Register, Step, memory_bytes, memory_words }

must not panic

// `call` leaves the return address here, and `ret` jumps to it.
const link_register = 15

// A program's bytes, which are loaded at address 0.
pub type Image = List<u8> where it.size <= memory_bytes

pub type Memory = List<u32> where it.size == memory_words

// r0 is always 0.
pub type Machine {
  pub readonly registers: [u32; 16],
  pub readonly pc: Address,
  pub readonly memory: Memory,
}

// What an instruction did, beyond changing a register or the program counter.
pub type Effect =
  | nothing
  | output(i32)
  | stored(Address)  // It wrote to some or all of the bytes of this word.
  | halted

// Why an instruction couldn't complete.
pub type Fault = illegal_instruction(u32) | misaligned(u16) | division_by_zero

// Why a run ended.
pub type Stop = halted | limit_reached | faulted(Fault)

pub Fault is Shown {
  fn text(self) -> Text {
    match self {
      :illegal_instruction(word) => "0x{word.hex(8)} isn't an instruction"
      :misaligned(address) => "the address {isa.address_text(address)} isn't a multiple of 4"
      :division_by_zero => "division by zero"
    }
  }
}

pub fn Machine.new(image: Image) -> Machine {
  var memory = List.filled(memory_words, u32(0))
  for at, byte in image { memory[at / 4] |= u32(byte) << (at % 4 * 8) }
  Machine { registers: [0; 16], pc: 0, memory }
}

// Addresses have 16 bits, so the last word of memory is followed by the first.
pub fn next_address(address: Address) -> Address { address +% 4 }

// Whether the step's instruction is the one that memory has at its address.
pub spec fn is_current(step: Step, memory: Memory) -> Bool {
  isa.decode(memory[step.address / 4]) == step.instruction
}

// Reads the next instruction from memory, and decodes it.
pub fn Machine.fetch(self) -> Instruction {
  word = @memory[@pc / 4]
  isa.decode(word) else fail Fault.illegal_instruction(word)
}

// An instruction that faults changes nothing. Arithmetic wraps at 32 bits, and addresses at 16.
pub inline fn Machine.execute(edit self, instruction: Instruction) -> Effect {
  // Wherever it was fetched from, only the instruction that memory now has at the program counter
  // can be executed. This is what keeps a cache from changing what a program does.
  proved require isa.decode(@memory[@pc / 4]) == instruction

  claim if fails { self == old self }
  claim if succeeds { (result is :halted) == (instruction.op is :halt) }

  // Every write to memory is reported, so that a cache can drop its copies.
  claim every other: Address {
    (succeeds and result == :stored(other)) or @memory[other / 4] == (old @memory)[other / 4]
  }

  // A store reports the word that it addresses, even if that keeps its value. Nothing else does.
  claim if succeeds {
    (result is :stored(_)) == (instruction.op is :store_word | :store_byte)
  }

  claim if succeeds and result is :stored(written) {
    written <= ((old @registers)[instruction.b] + instruction.operand) % memory_bytes < written + 4
  }

  a = @registers[instruction.a]
  b = @registers[instruction.b]
  c = @registers[instruction.c()]
  operand = u32(instruction.operand)
  address = u16.wrap(b +% operand)
  var next = next_address(@pc), effect = Effect.nothing

  match instruction.op {
    :halt => return :halted
    :output => effect = :output(i32.wrap(a))
    :add => @set(instruction.a, b +% c)
    :subtract => @set(instruction.a, b -% c)
    :multiply => @set(instruction.a, b *% c)
    :divide => @set(instruction.a, u32.wrap(signed(b) / divisor(c)))
    :remainder => @set(instruction.a, u32.wrap(signed(b) % divisor(c)))
    :bit_and => @set(instruction.a, b & c)
    :bit_or => @set(instruction.a, b | c)
    :bit_xor => @set(instruction.a, b ^ c)
    :load_immediate => @set(instruction.a, operand)
    :add_immediate => @set(instruction.a, b +% u32.wrap(instruction.signed_operand()))
    :and_immediate => @set(instruction.a, b & operand)
    :shift_left => @set(instruction.a, b <<% (operand % 32))
    :shift_right => @set(instruction.a, b >> (operand % 32))
    :load_word => @set(instruction.a, @memory[aligned(address) / 4])
    :load_byte => @set(instruction.a, (@memory[address / 4] >> (address % 4 * 8)) & 0xff)
    :store_word => {
      word = aligned(address)
      @memory[word / 4] = a
      effect = :stored(word)
    }
    :store_byte => {
      @memory[address / 4] = with_byte(@memory[address / 4], address % 4, u8.wrap(a))
      effect = :stored(address - address % 4)
    }
    :branch_if_equal => if a == b { next = aligned(instruction.operand) }
    :branch_if_unequal => if a != b { next = aligned(instruction.operand) }
    :branch_if_less => if signed(a) < signed(b) { next = aligned(instruction.operand) }
    :branch_if_at_least => if signed(a) >= signed(b) { next = aligned(instruction.operand) }
    :jump => next = aligned(instruction.operand)
    :call => {
      target = aligned(instruction.operand)
      @set(link_register, next)
      next = target
    }
    :return_to_caller => next = aligned(u16.wrap(@registers[link_register]))
    :jump_to_register => next = aligned(u16.wrap(a))
  }

  @pc = next
  effect
}

fn Machine.set(edit self, register: Register, value: u32) {
  @registers[register] = value
  @registers[0] = 0
}

fn signed(value: u32) -> Int { i32.wrap(value) }

fn divisor(value: u32) -> Int {
  if value == 0 { fail Fault.division_by_zero }
  signed(value)
}

fn aligned(address: u16) -> Address { Address.of(address) else fail Fault.misaligned(address) }

fn with_byte(word: u32, position: u16, byte: u8) -> u32 {
  require position < 4

  (word & ~(u32(0xff) << (position * 8))) | (u32(byte) << (position * 8))
}
