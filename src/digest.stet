// How a text is known without keeping it. Every approval, ruling and code rests on this, and the
// register has saved digests, so changing it would lose them all.
import codec
import sha256

pub fn digest_of(text: [u8]) -> Text { codec.hex(sha256.sha256(text)) }
