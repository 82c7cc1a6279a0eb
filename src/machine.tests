import ./isa { Op }

// A machine whose first instruction is `op r1, r2, operand`, with these values in r1, r2 and r3.
fn machine_for(op: Op, operand: u16, values: [Int]) -> Machine {
  has_a = op.form is not :bare | :target
  has_b = has_a and op.form is not :register | :constant
  instruction = Instruction { op, a: u8(Int(has_a)), b: u8(2 * Int(has_b)), operand }
  var machine = Machine(copy instruction.encode().le_bytes()[..])
  for at, value in values { machine.registers[at + 1] = u32.wrap(value) }
  machine
}

fn Machine.step(edit self) -> Effect { @execute(@fetch()) }

fn with_registers(op: Op, b: Int, c: Int) -> Int {
  var machine = machine_for(op, 3, [0, b, c])
  _ = machine.step()
  signed(machine.registers[1])
}

test with_registers {
  :add, 2147483647, 1         => -2147483648
  :subtract, 3, 5             => -2
  :multiply, 65537, -65536    => -65536
  :divide, -7, 2              => -3
  :divide, -2147483648, -1    => -2147483648
  :remainder, -7, 2           => -1
  :remainder, -2147483648, -1 => 0
  :bit_and, 12, 10            => 8
  :bit_or, 12, 10             => 14
  :bit_xor, 12, 10            => 6
}

fn with_operand(op: Op, b: Int, operand: u16) -> Int {
  var machine = machine_for(op, operand, [0, b])
  _ = machine.step()
  signed(machine.registers[1])
}

test with_operand {
  :load_immediate, 9, 0xffff => 65535
  :add_immediate, 9, 0xffff  => 8
  :and_immediate, -1, 0xff00 => 65280
  :shift_left, 3, 31         => -2147483648
  :shift_right, -1, 28       => 15
  :load_word, 4, 0xfffc      => -253680  // This is the instruction itself, 0xfffc2110.
  :load_byte, 0x10000, 1     => 0x21
}

fn is_taken(op: Op, a: Int, b: Int) -> Bool {
  var machine = machine_for(op, 40, [a, b])
  _ = machine.step()
  machine.pc == 40
}

test "branches compare signed numbers" {
  a = each(-1, 0, 1)
  b = each(-1, 0, 1)
  expect is_taken(:branch_if_equal, a, b) == (a == b)
  expect is_taken(:branch_if_unequal, a, b) == (a != b)
  expect is_taken(:branch_if_less, a, b) == (a < b)
  expect is_taken(:branch_if_at_least, a, b) == (a >= b)
}

test "a store reports the word that it wrote to" {
  var machine = machine_for(:store_word, 4, [0x1122_3344, 8])
  expect machine.step() == :stored(12) and machine.memory[3] == 0x1122_3344

  machine = machine_for(:store_byte, 2, [0x1ab, 0])
  expect machine.step() == :stored(0) and machine.memory[0] == 0x00ab_2113
}

test "a call returns to the instruction after it" {
  var machine = machine_for(:call, 8, [])
  machine.memory[2] = Instruction { op: :return_to_caller }.encode()
  expect machine.step() == :nothing and machine.pc == 8
  expect machine.step() == :nothing and machine.pc == 4
}

test "r0 stays 0" {
  var machine = Machine([0x0b, 0, 7, 0])
  expect machine.step() == :nothing and machine.registers[0] == 0
}

test "a fault changes nothing" {
  (op, fault) = each(
    (Op.divide, Fault.division_by_zero),
    (Op.remainder, Fault.division_by_zero),
    (Op.load_word, Fault.misaligned(6)),
    (Op.store_word, Fault.misaligned(6)),
    (Op.jump_to_register, Fault.misaligned(5)),
  )
  before = machine_for(op, 0, [5, 6])
  var machine = copy before
  _ = machine.step() catch e {
    expect e == fault and machine == before
    return
  }

  expect false
}

expect Machine([]).fetch() fails :illegal_instruction(0)
expect next_address(0xfffc) == 0
