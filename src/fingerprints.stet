// A fingerprint is a checksum of some entries and their numbers, but not of their line ends. The
// record has one of the done entries.
import xxh
import ./dictionary { Entry }

pub const empty_fingerprint: u64 = 0

// A number goes in as the count of comments above it. Without any, that changes nothing, so records
// from before there was --comment still match.
pub fn extend_fingerprint(fingerprint: u64, position: Size, entry: Entry) -> u64 {
  xxh.xxh64(entry.text, fingerprint +% u64.wrap(entry.number - position))
}

pub spec fn fingerprint_of(entries: [Entry]) -> u64 {
  last = entries.last() else return empty_fingerprint
  earlier = fingerprint_of(entries[..entries.size - 1])
  xxh.xxh64_spec(last.text, earlier +% u64.wrap(last.number - entries.size))
}
