import codec
import sha256

// The seal is published when entries open, and the seed when the draw is made. Nobody can work out
// the seed from its seal, or find another seed that fits it.
pub fn seal_of(seed: Str) -> Text { codec.hex(sha256.sha256(seed)) }

expect seal_of("abc") == "ba7816bf8f01cfea414140de5dae2223b00361a396177a9cb410ff61f20015ad"
