// A text is known by its SHA-256, so that a round's state stays small however large the file is.
import bytes { Bytes }
import codec
import sha256

pub data Version { digest: [u8; 32] }
pub Version is Bytes

pub fn Version.of(text: [u8]) -> Version { Version { digest: sha256.sha256(text) } }

pub fn Version.hex(self) -> Text { codec.hex(@digest) }
