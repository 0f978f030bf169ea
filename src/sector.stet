// One sector of a disc: a fiftieth of a second of sound, and the side channel beside it.
//
//   882 bytes   441 samples, signed and of 16 bits
//   1 byte      how many of the slots are in use
//   11 bytes    for each slot. There are as many slots as the allowance, and a spare one is zeros
//   4 bytes     the CRC-32 of the bytes above, started from the sector's number, XOR the fingerprint
//
// A slot holds one command:
//
//   'T', column, row, 8 bytes of pixels
//   'C', left, top, right, bottom, ink, 5 zeros
//
// Numbers are little-endian. Starting the CRC from the sector's number catches a misplaced sector,
// and the fingerprint, which is in the table of contents, catches one from another disc.
must not panic

import crc
import ./screen { Area, Column, Command, Ink, Pixels, Row }
import ./timeline { SectorNumber }

pub const max_allowance = 8
pub const audio_size = 2 * timeline.samples_per_sector
const slot_size = 11
const first_slot = audio_size + 1
const checksum_size = 4

// How many commands each sector of a disc has room for.
pub type Allowance = Int where 1 <= it <= max_allowance, "has to be from 1 to 8"
pub data Sector { audio: [u8], commands: List<Command> }

// A hash of all that's on a disc, which ties its sectors to its table of contents.
pub type Fingerprint = u32

pub table Damage | message: Str {
  bad_checksum   | "its checksum is wrong"
  over_allowance | "it has more commands than its allowance"
  bad_command    | "it has an impossible command"
}

pub fn size(allowance: Allowance) -> Size { first_slot + allowance * slot_size + checksum_size }

// Whether the bytes end with the right checksum for a sector of this number, on this disc.
pub spec fn is_intact(bytes: [u8], number: SectorNumber, fingerprint: Fingerprint) -> Bool {
  end = bytes.size - checksum_size
  first_slot <= end <= size(max_allowance)
    and bytes.load_le32(end) == checksum(bytes[..end], number, fingerprint)
}

// A sector never passes on a disc that has another fingerprint than its own.
pub proof fn belongs_to_one_disc(
  bytes: [u8],
  number: SectorNumber,
  own: Fingerprint,
  other: Fingerprint,
) {
  require is_intact(bytes, number, own), other != own
  claim not is_intact(bytes, number, other)
}

// Whether a sector's bytes have just these commands in their side channel.
pub spec fn carries(bytes: [u8], commands: [Command]) -> Bool {
  bytes.size > audio_size
    and bytes[audio_size] == commands.size
    and every slot, command in commands { command_at(bytes, slot) == command }
}

spec fn command_at(bytes: [u8], slot: Int) -> Command? {
  at = first_slot + slot * slot_size
  if slot < 0 or at + slot_size > bytes.size { return none }
  decode_command(bytes[at..at + slot_size])
}

pub fn encode(
  sector: Sector,
  number: SectorNumber,
  allowance: Allowance,
  fingerprint: Fingerprint,
) -> List<u8> {
  require sector.audio.size == audio_size, sector.commands.size <= allowance
  claim result.size == size(allowance)

  // A sector reads back as it was written.
  claim is_intact(result, number, fingerprint) and carries(result, sector.commands)
  claim result[..audio_size] == sector.audio
  claim decode(result, number, allowance, fingerprint) == sector

  var bytes = List.filled(size(allowance) - checksum_size, u8(0))
  bytes[..audio_size].copy_from(sector.audio)
  bytes[audio_size] = u8(sector.commands.size)
  for slot, command in sector.commands {
    invariant every done in 0..slot { command_at(bytes, done) == sector.commands[done] }

    at = first_slot + slot * slot_size
    bytes[at..at + slot_size].copy_from(encode_command(command))
  }

  bytes.put_le32(checksum(bytes, number, fingerprint))
  bytes
}

pub fn decode(
  bytes: [u8],
  number: SectorNumber,
  allowance: Allowance,
  fingerprint: Fingerprint,
) -> Sector {
  require bytes.size == size(allowance)
  claim if succeeds {
    result.commands.size <= allowance and result.audio == bytes[..audio_size]
  }

  // A sector is accepted just if its checksum is right and its commands are possible ones.
  claim if succeeds {
    is_intact(bytes, number, fingerprint) and carries(bytes, result.commands)
  }

  claim every written: List<Command> {
    if is_intact(bytes, number, fingerprint)
        and carries(bytes, written)
        and written.size <= allowance {
      succeeds and result.commands == written
    }
  }

  end = bytes.size - checksum_size
  if bytes.load_le32(end) != checksum(bytes[..end], number, fingerprint) {
    fail Damage.bad_checksum
  }

  used = Int(bytes[audio_size])
  if used > allowance { fail Damage.over_allowance }

  var commands = List<Command>()
  for slot in 0..used {
    invariant commands.size == slot
    invariant every done in 0..slot { command_at(bytes, done) == commands[done] }

    at = first_slot + slot * slot_size
    command = decode_command(bytes[at..at + slot_size]) else fail Damage.bad_command
    commands.push(command)
  }

  Sector { audio: bytes[..audio_size], commands }
}

fn checksum(bytes: [u8], number: SectorNumber, fingerprint: Fingerprint) -> u32 {
  crc.crc32(u32(number), bytes) ^ fingerprint
}

fn encode_command(command: Command) -> [u8; slot_size] {
  claim decode_command(result) == command

  match command {
    :tile(column, row, pixels) => {
      var slot: [u8; slot_size] = ['T', u8(column), u8(row), 0, 0, 0, 0, 0, 0, 0, 0]
      slot.store_le64(3, pixels)
      slot
    }
    :color(Area { left, top, right, bottom }, ink) => [
      'C',
      u8(left),
      u8(top),
      u8(right),
      u8(bottom),
      u8(Int(ink)),
      0,
      0,
      0,
      0,
      0,
    ]
  }
}

fn decode_command(slot: [u8]) -> Command? {
  require slot.size == slot_size

  left = try Column.of(slot[1])
  top = try Row.of(slot[2])
  match slot[0] {
    'T' => :tile(left, top, try Pixels.of(slot.load_le64(3)))
    'C' => {
      right = try Column.of(slot[3])
      bottom = try Row.of(slot[4])
      if left > right or top > bottom { return none }
      :color(Area { left, top, right, bottom }, try Ink.all.get(slot[5]))
    }
    else => none
  }
}
