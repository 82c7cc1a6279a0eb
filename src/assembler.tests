test "a program with every kind of line" {
  program = assemble("""
    ; A comment: it has a colon.
    start:
    again: addi r1, r1, -1  ; count down
           lb r2, table + 1 ( r1 )

           bne r1, r0, again
    table: .word -2, 0xa0b0c0d0, table+4
    end:
    """)
  expect program.image.chunks(4).map(word => word.load_le32(0))
    == [0xffff_110c, 0x000d_1211, 0x0000_0115, 0xffff_fffe, 0xa0b0_c0d0, 16]
  expect program.labels == Map.of_pairs([("start", 0), ("again", 0), ("table", 12), ("end", 24)])
}

test "what an instruction is shown as assembles to the same word" (op: Op, operands: u32) {
  word = ((operands & ~u32(0xff)) | u32(Int(op) + 1)) & op.form.used_bits
  decoded = isa.decode(word) else panic("the word has no stray bits")
  expect assemble(decoded.text()).image.load_le32(0) == word
}

fn complaint(source: Str) -> Text {
  _ = assemble(source) catch e { return "{e.line_number}: {e.message}" }
  "none"
}

test complaint {
  "halt\nnop"                    => "2: 'nop' isn't an instruction"
  "halt r1"                      => "1: halt takes no operands"
  "lw r1, r2"                    => "1: lw takes REGISTER, OFFSET(REGISTER)"
  "out r16"                      => "1: 'r16' isn't a register from r0 to r15"
  "li r1, -1"                    => "1: '-1' isn't between 0 and 65535"
  "addi r1, r1, 32768"           => "1: '32768' isn't between -32768 and 32767"
  "shl r1, r1, 32"               => "1: '32' isn't between 0 and 31"
  "li r1, 9223372036854775807+1" => "1: '9223372036854775807+1' isn't between 0 and 65535"
  "li r1, 1x"                    => "1: '1x' isn't a number or a label"
  "jmp away"                     => "1: the label 'away' isn't defined"
  "jmp 6"                        => "1: the target '6' isn't a multiple of 4"
  "a:\na: halt"                  => "2: the label 'a' is already defined"
  "1st: halt"                    => "1: '1st' can't be a label"
  ".word"                        => "1: .word needs a value"
  ".word 1,"                     => "1: '' isn't a number or a label"
}

test "a program may fill memory, but no more" {
  full = ".word 1, 2, 3, 4\n".repeat(4096)
  expect assemble(full).image.size == 65536
  expect complaint(full + "halt") == "4097: the program doesn't fit in 64 KiB of memory"
}

table Ending | text: Str {
  lf         | "\n"
  cr_lf      | "\r\n"
  cr         | "\r"
}

data Line { value: u8?, has_comment: Bool, ending: Ending }

test "no statement is lost and every line is counted, however the lines end" (
  lines: List<Line>,
  has_byte_order_mark: Bool,
) {
  var source = "", values = List<u32>()
  if has_byte_order_mark { source.add("\u{feff}") }
  for line in lines {
    if line.value is some(value) {
      source.add(".word {value}")
      values.push(value)
    }

    if line.has_comment { source.add(" ; halt") }

    // An empty line between a CR and an LF can't be written, since those are one ending.
    if source.ends_with("\r") and line.ending is :lf { source.add(" ") }
    source.add(line.ending.text)
  }

  expect assemble(source).image.chunks(4).map(word => word.load_le32(0)) == values
  expect complaint(source + "nop") == "{lines.size + 1}: 'nop' isn't an instruction"
}
