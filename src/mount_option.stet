// The types that can hold one of a column's options, which are Text and List<u8>.

import ./problem { Problem }

// The type only decides which bytes an option can hold, so every list of options is split,
// unescaped and written in the same way.
pub trait MountOption: Owned {
  spec can_be(bytes: [u8]) -> Bool

  to_bytes(self) -> [u8]

  from_bytes(take bytes: List<u8>) -> Self fails Problem
    claim if succeeds { result.to_bytes() == old bytes }
    claim if fails problem { problem is :not_utf8 and not Self.can_be(old bytes) }
    claim every option: Self {
      if option.to_bytes() == old bytes { succeeds and identical(result, option) }
    }
}

pub Text is MountOption {
  spec fn can_be(bytes: [u8]) -> Bool { bytes.utf8() is not none }
  fn to_bytes(self) -> [u8] { @bytes }
  fn from_bytes(take bytes: List<u8>) -> Text fails Problem {
    bytes.into_text() else fail :not_utf8
  }
}

pub List<T: Byte> is MountOption {
  spec fn can_be(_bytes: [u8]) -> Bool { true }
  fn to_bytes(self) -> [u8] { T.bytes_of(self) }
  fn from_bytes(take bytes: List<u8>) -> List<T> { T.list_of(bytes) }
}

// Only u8 is one. Stet can't give a trait to `List<u8>` alone, so this is what keeps other lists
// from being options.
pub trait Byte: Owned {
  bytes_of(list: [Self]) -> [u8]

  list_of(take bytes: List<u8>) -> List<Self>
    claim Self.bytes_of(result) == old bytes
    claim every list: List<Self> {
      if Self.bytes_of(list) == old bytes { identical(result, list) }
    }
}

pub u8 is Byte {
  fn bytes_of(list: [u8]) -> [u8] { list }
  fn list_of(take bytes: List<u8>) -> List<u8> { bytes }
}
