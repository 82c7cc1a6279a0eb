// Turns assembly text into a program's bytes. A line has an optional label, then an optional
// statement, and then an optional comment:
//
//   again: addi r1, r1, -1   ; a comment
//   table: .word 7, 0x10, again + 4
import ./isa { Instruction, Op, Register, memory_bytes }
import ./machine { Image }

must only panic explicitly

// The labels are in order of address. A program that was read as bytes has none.
pub data Program { image: Image, labels: Map<Text, Int> = Map() }

pub data AssemblyError { line_number: Int, message: Text }

type Statement { line_number: Int, mnemonic: Str, operands: List<Str> }

// A mistake in the statement that's being encoded.
type Mistake { message: Text }

const word_directive = ".word"
const blank = ascii_set(" \t")

pub fn assemble(source: Str) -> Program {
  // A line may also end at a CR alone, which `lines` doesn't allow for.
  with_lf_endings = source.replace("\r\n", "\n").replace("\r", "\n")
  (statements, labels) = parse(with_lf_endings)
  var bytes = List<u8>()
  for statement in statements {
    encode(statement, labels, edit bytes) catch e {
      fail AssemblyError { line_number: statement.line_number, message: e.message }
    }
  }

  Program { image: Image.of(bytes) else panic("parse checked the program's size"), labels }
}

// The first pass, which splits up the lines and gives each label its address.
fn parse(source: Str) -> (List<Statement>, Map<Text, Int>) {
  var statements = List<Statement>(), labels = Map<Text, Int>(), address = 0
  for index, line in source.lines() {
    line_number = index + 1
    var code = line.cut(';').0.trim()
    if code.cut(':') is (label, some(rest)) {
      if not is_name(label) {
        fail AssemblyError { line_number, message: "'{label}' can't be a label" }
      }

      if labels.has(label) {
        fail AssemblyError { line_number, message: "the label '{label}' is already defined" }
      }

      labels[label] = address
      code = rest.trim()
    }

    if code.is_empty() { continue }
    statement = split_statement(code, line_number)
    address += 4 * if statement.mnemonic == word_directive { statement.operands.size } else { 1 }
    if address > memory_bytes {
      fail AssemblyError { line_number, message: "the program doesn't fit in 64 KiB of memory" }
    }

    statements.push(statement)
  }

  (statements, labels)
}

fn split_statement(code: Str, line_number: Int) -> Statement {
  end = code.find_in(blank) else return Statement { line_number, mnemonic: code, operands: [] }
  operands = code[end..].split(',').map(operand => operand.trim())
  Statement { line_number, mnemonic: code[..end], operands }
}

fn is_name(text: Str) -> Bool {
  text.get(0) is some(first)
    and not first.is_digit()
    and text.bytes.all(byte => byte.is_letter() or byte.is_digit() or byte == '_')
}

// The second pass, which adds one statement's bytes.
fn encode(statement: Statement, labels: Map<Text, Int>, edit bytes: List<u8>) {
  if statement.mnemonic != word_directive {
    bytes.put_le32(instruction(statement, labels).encode())
    return
  }

  if statement.operands.is_empty() { fail Mistake { message: "{word_directive} needs a value" } }
  for operand in statement.operands {
    bytes.put_le32(u32.wrap(number(operand, labels, i32.min_value(), u32.max_value())))
  }
}

fn instruction(statement: Statement, labels: Map<Text, Int>) -> Instruction {
  op = Op.all.first_where(op => op.mnemonic == statement.mnemonic)
    else fail Mistake { message: "'{statement.mnemonic}' isn't an instruction" }
  match (op.form, statement.operands[..]) {
    (:bare, []) => Instruction { op }
    (:register, [a]) => Instruction { op, a: register(a) }
    (:registers, [a, b, c]) => with_two_registers(op, a, b, register(c))
    (:constant, [a, n]) => Instruction { op, a: register(a), operand: unsigned(n, labels) }
    (:signed, [a, b, n]) => with_two_registers(op, a, b, signed(n, labels))
    (:unsigned, [a, b, n]) => with_two_registers(op, a, b, unsigned(n, labels))
    (:shift, [a, b, n]) => with_two_registers(op, a, b, u16(number(n, labels, 0, 31)))
    (:memory, [a, place]) if place.strip_suffix(")")?.cut('(') is some((n, some(b))) =>
      with_two_registers(op, a, b.trim(), offset(n.trim(), labels))
    (:branch, [a, b, to]) => with_two_registers(op, a, b, target(to, labels))
    (:target, [to]) => Instruction { op, operand: target(to, labels) }
    else => fail Mistake { message: "{op.mnemonic} takes {op.form.syntax}" }
  }
}

fn with_two_registers(op: Op, a: Str, b: Str, operand: u16) -> Instruction {
  Instruction { op, a: register(a), b: register(b), operand }
}

fn register(text: Str) -> Register {
  if text.strip_prefix("r")?.parse_digits(10) is some(index) and index < 16 { return u8(index) }
  fail Mistake { message: "'{text}' isn't a register from r0 to r15" }
}

fn unsigned(text: Str, labels: Map<Text, Int>) -> u16 { u16(number(text, labels, 0, 0xffff)) }

fn signed(text: Str, labels: Map<Text, Int>) -> u16 {
  u16.wrap(number(text, labels, -0x8000, 0x7fff))
}

// Addresses wrap, so an offset may be written as a signed number or as an unsigned one.
fn offset(text: Str, labels: Map<Text, Int>) -> u16 {
  u16.wrap(number(text, labels, -0x8000, 0xffff))
}

fn target(text: Str, labels: Map<Text, Int>) -> u16 {
  address = unsigned(text, labels)
  if address % 4 != 0 {
    fail Mistake { message: "the target '{text}' isn't a multiple of 4" }
  }

  address
}

// Reads a sum of numbers and labels.
fn number(text: Str, labels: Map<Text, Int>, low: Int, high: Int) -> Int {
  claim if succeeds { low <= result <= high }

  var sum: Int? = 0
  for part in text.split('+') { sum = sum?.checked_add(term(part.trim(), labels)) }
  if sum is some(value) and low <= value <= high { return value }
  fail Mistake { message: "'{text}' isn't between {low} and {high}" }
}

fn term(text: Str, labels: Map<Text, Int>) -> Int {
  if is_name(text) {
    return labels.get(text) else fail Mistake { message: "the label '{text}' isn't defined" }
  }

  value = if text.strip_prefix("0x") is some(hex) { hex.parse_digits(16) } else { text.to_int() }
  value else fail Mistake { message: "'{text}' isn't a number or a label" }
}
