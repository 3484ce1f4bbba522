// Saving the whole state, and loading it after a restart.

part of steward

Steward is Bytes

// The whole state, for the dispatch service to store. It begins with a checksum, since a damaged
// amount could otherwise load as a different one.
export fn Steward.save(self) -> List<u8> {
  claim Steward.load(result) == self
  claim if @has_true_routes() { Steward.load(result).has_true_routes() }

  body = bytes.encode(self)
  concat([crc.crc32(0, body).be_bytes(), body])
}

export fn Steward.load(snapshot: [u8]) -> Steward fails Problem {
  checksum = snapshot.be32(0) else fail :bad_snapshot
  body = snapshot[4..]
  if crc.crc32(0, body) != checksum { fail :bad_snapshot }
  bytes.try_decode<Steward>(body) else fail :bad_snapshot
}
