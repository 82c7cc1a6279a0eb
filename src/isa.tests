fn listing(word: u32) -> Text? { decode(word).map(instruction => instruction.text()) }

test listing {
  0x0000_0001 => "halt"
  0x0000_0702 => "out r7"
  0x0003_2103 => "add r1, r2, r3"
  0xffff_010b => "li r1, 65535"
  0xffff_210c => "addi r1, r2, -1"
  0xffff_210d => "andi r1, r2, 65535"
  0x001f_210e => "shl r1, r2, 31"
  0xfffc_ef10 => "lw r15, -4(r14)"
  0x0120_2114 => "beq r1, r2, 0x0120"
  0xfffc_0019 => "call 0xfffc"
  0x0000_031b => "jr r3"
}

test "a word with an unknown opcode or a stray bit isn't an instruction" {
  expect decode(0) is none
  expect decode(0x0000_001c) is none
  expect decode(0x0000_0101) is none  // halt has no register.
  expect decode(0x0010_2103) is none  // There's no r16.
  expect decode(0x0020_210e) is none  // A shift is at most 31.
  expect decode(0x0002_0018) is none  // A target is aligned.
}

test "every operation decodes, with any operands of its form" (op: Op, operands: u32) {
  word = ((operands & ~u32(0xff)) | u32(Int(op) + 1)) & op.form.used_bits
  expect decode(word) is some(instruction) and instruction.op == op and instruction.encode() == word
}
