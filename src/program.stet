// A program that's about to be loaded. The compiler's is packed, and a student's stays as it was
// written, since packing it would only cost time. Either can be read as a series of segments.
import ./encoding { bytes_of }
import ./instruction { Instruction }
import ./packed { PackedProgram, Segment, items_of, rotations }

pub type Program = packed(PackedProgram) | unpacked([Instruction])

pub spec fn Program.items(self) -> [Instruction] {
  match self {
    :packed(program) => program.items()
    :unpacked(instructions) => instructions
  }
}

// The instructions of the segments from `first` on.
pub spec fn Program.items_from(self, first: Size) -> [Instruction] {
  if first > @segment_count() { return [] }
  match self {
    :packed(program) => items_of(program.segments.items()[first..])
    :unpacked(instructions) => instructions[first..]
  }
}

// How many rotations come before the first segment.
pub fn Program.first_rotations(self) -> Size {
  claim @items() == rotations(result) + @items_from(0)

  match self {
    :packed(program) => program.first_rotations
    :unpacked(_) => 0
  }
}

pub fn Program.segment_count(self) -> Size {
  match self {
    :packed(program) => program.segments.size
    :unpacked(instructions) => instructions.size
  }
}

pub fn Program.segment(self, at: Size) -> Segment {
  proved require at < @segment_count()
  claim @items_from(at) == [result.instruction] + rotations(result.rotations) + @items_from(at + 1)

  match self {
    :packed(program) => program.segments[at]
    :unpacked(instructions) => Segment { instruction: instructions[at], rotations: 0 }
  }
}

pub fn Program.encode(take self) -> List<u8> {
  claim result == (old self).items().flat_map(bytes_of)

  match take self {
    :packed(program) => encoding.encode(program.unpack())
    :unpacked(instructions) => encoding.encode(instructions)
  }
}
