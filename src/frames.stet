// The demodulator's output, which has one frame on each line:
//
//     COUNTER,SLOT,READING,READING…*CHECKSUM
//
// The checksum is the CRC-32 of all that comes before the star, as eight hex digits.
import crc

// The star and the checksum's digits.
const trailer_size = 9

pub data Frame { counter: u16, slot: Size, readings: List<Int> }

// A `malformed` line has a good checksum, so the mistake is its writer's and not the radio link's.
pub type Fault = bad_checksum | malformed

pub spec fn is_intact(line: [u8]) -> Bool {
  line.size >= 9
    and line[line.size - 9] == '*'
    and line[line.size - 8..].parse_digits(16) is some(stated)
    and stated == crc.crc32(0, line[..line.size - 9])
}

// The line has a good checksum, and its fields are this frame's.
pub spec fn carries(line: [u8], frame: Frame) -> Bool {
  is_intact(line) and spells(line[..line.size - 9], frame)
}

spec fn spells(body: [u8], frame: Frame) -> Bool {
  fields = body.parts(',')
  fields.size == 2 + frame.readings.size
    and parsed_int(fields[0]) == Int(frame.counter)
    and parsed_int(fields[1]) == frame.slot
    and every position, raw in frame.readings { parsed_int(fields[2 + position]) == raw }
}

pub fn decode(line: [u8]) -> Frame {
  claim (fails Fault.bad_checksum) == not is_intact(line)

  // It gives only the frame that the line carries, and never refuses one.
  claim if succeeds { carries(line, result) }
  claim every frame: Frame {
    if carries(line, frame) { succeeds and result == frame }
  }

  claim never panics

  parse_fields(checked_body(line) else fail Fault.bad_checksum) else fail Fault.malformed
}

// Returns what comes before the star, or none if the checksum is missing or wrong.
fn checked_body(line: [u8]) -> [u8]? {
  claim (result is not none) == is_intact(line)

  star = line.size - trailer_size
  if line.get(star) != '*' { return none }
  stated = try line[star + 1..].parse_digits(16)
  if stated == crc.crc32(0, line[..star]) { line[..star] } else { none }
}

fn parse_fields(body: [u8]) -> Frame? {
  claim if result is some(frame) { spells(body, frame) }
  claim every frame: Frame {
    if spells(body, frame) { result == frame }
  }

  spec fields = body.parts(',')
  var numbers = List<Int>()
  for field in body.split(',') {
    invariant numbers.size <= fields.size and _rest.remaining() == fields[numbers.size..]
    invariant every at, number in numbers { parsed_int(fields[at]) == number }

    numbers.push(try field.to_int())
  }

  [counter, slot, ..] = numbers else return none
  Frame { counter: try u16.of(counter), slot: try Size.of(slot), readings: numbers[2..] }
}
