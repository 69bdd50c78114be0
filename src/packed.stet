// A program that keeps each run of rotations as a count.
//
// A value that waits rotates once in each level, so a formula of n operations can have about n * n
// rotations. It only has about n other instructions, so in this form its program is always small.
import ./instruction { Instruction }

// An instruction, and how many rotations follow it.
pub data Segment { instruction: Instruction, rotations: Size }

pub type PackedProgram {
  pub readonly first_rotations: Size = 0,
  pub readonly segments: Deque<Segment> = Deque(),
}

pub fn PackedProgram.new() -> PackedProgram { PackedProgram {} }

// The instructions that it stands for.
pub spec fn PackedProgram.items(self) -> [Instruction] {
  rotations(@first_rotations) + items_of(@segments.items())
}

pub spec fn items_of(segments: [Segment]) -> [Instruction] {
  first = segments.first() else return []
  [first.instruction] + rotations(first.rotations) + items_of(segments[1..])
}

pub spec fn rotations(count: Int) -> [Instruction] {
  claim result.size == max(count, 0) and every instruction in result { instruction is :rotate }

  if count <= 0 { [] } else { [Instruction.rotate] + rotations(count - 1) }
}

pub fn PackedProgram.push_front(edit self, instruction: Instruction) {
  proved require @first_rotations < Size.largest()  // One more still has to fit in a Size.
  claim @items() == [instruction] + (old self).items()
  claim if instruction is :rotate {
    @first_rotations == old @first_rotations + 1 and @segments.size == old @segments.size
  } else {
    @first_rotations == 0 and @segments.size == old @segments.size + 1
  }

  if instruction is :rotate {
    @first_rotations += 1
  } else {
    @segments.push_front(Segment { instruction, rotations: @first_rotations })
    @first_rotations = 0
  }
}

pub fn PackedProgram.unpack(take self) -> List<Instruction> {
  claim result == (old self).items()

  var program = List.filled(@first_rotations, Instruction.rotate)
  program.reserve(@segments.size)
  for at, segment in @segments {
    invariant program + items_of(@segments.items()[at..]) == @items()

    program.push(segment.instruction)
    program.grow_by(segment.rotations, :rotate)
  }

  program
}
