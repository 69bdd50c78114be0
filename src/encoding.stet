// Machine code. An instruction is one byte of opcode. `load` and `copy` follow that with their
// number in signed LEB128: seven bits to a byte, lowest first, with the top bit set if another byte
// follows.
import cursor
import leb128
import ./arithmetic { Operator }
import ./instruction { Instruction, Place }

must not panic

const load_opcode: u8 = 0x01
const copy_opcode: u8 = 0x02
const rotate_opcode: u8 = 0x03
const negate_opcode: u8 = 0x04
const first_binary_opcode: u8 = 0x10  // The operators follow in the order of their declaration.

pub data InvalidInstruction {}

pub fn encode(program: [Instruction]) -> List<u8> {
  claim result == program.flat_map(bytes_of)

  var code = List<u8>()
  for instruction in program { put_instruction(edit code, instruction) }
  code
}

pub fn decode(code: [u8]) -> List<Instruction> fails cursor.Error | InvalidInstruction {
  // Decoding undoes encoding.
  claim every original: List<Instruction> {
    if code == original.flat_map(bytes_of) { succeeds and result == original }
  }

  var input = cursor.new(code), program = List<Instruction>()
  while not input.is_at_end() {
    invariant every original: List<Instruction> {
      if code == original.flat_map(bytes_of) {
        program.is_prefix_of(original) and input.rest == original[program.size..].flat_map(bytes_of)
      }
    }

    program.push(read_instruction(edit input))
  }

  program
}

fn opcode_of(instruction: Instruction) -> u8 {
  match instruction {
    :load(_) => load_opcode
    :copy(_) => copy_opcode
    :rotate => rotate_opcode
    :negate => negate_opcode
    :binary(operator) => first_binary_opcode + u8(Int(operator))
  }
}

// The bytes that README.md gives for an instruction.
pub spec fn bytes_of(instruction: Instruction) -> List<u8> {
  match instruction {
    :load(number) => [0x01] + leb128.signed_encoding(number)
    :copy(place) => [0x02] + leb128.signed_encoding(place)
    :rotate => [0x03]
    :negate => [0x04]
    :binary(:add) => [0x10]
    :binary(:sub) => [0x11]
    :binary(:mul) => [0x12]
    :binary(:div) => [0x13]
    :binary(:rem) => [0x14]
  }
}

fn put_instruction(edit code: List<u8>, instruction: Instruction) {
  claim code == old code + bytes_of(instruction)

  code.push(opcode_of(instruction))
  match instruction {
    :load(number) => leb128.put_signed(edit code, number)
    :copy(place) => leb128.put_signed(edit code, place)
    :rotate | :negate | :binary(_) => {}
  }
}

fn read_instruction(edit input: cursor.Cursor) -> Instruction {
  claim every original: Instruction {
    if (old input.rest).starts_with(bytes_of(original)) {
      succeeds and result == original and old input.rest == bytes_of(original) + input.rest
    }
  }

  opcode = input.u8()
  if opcode == load_opcode { return :load(input.signed_varint()) }
  if opcode == copy_opcode {
    return :copy(Place.of(input.signed_varint()) else fail InvalidInstruction {})
  }

  if opcode == rotate_opcode { return :rotate }
  if opcode == negate_opcode { return :negate }
  :binary(Operator.all.get(Int(opcode) - first_binary_opcode) else fail InvalidInstruction {})
}
