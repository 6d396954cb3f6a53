// The terms that only the backlinks' own proofs use.

part of backlinks

// A backlink that begins at `at` in the bytes. Its source is at index `turn` among its target's.
spec data Written { at: Size, source: Size, turn: Int }

spec fn packed_backlink(backlink: Backlink, usual_source: Size) -> [u8] {
  opaque

  claim 1 <= result.size <= 2 * leb128.max_size

  if backlink.source == usual_source {
    leb128.encoding(2 * backlink.gap)
  } else {
    leb128.encoding(2 * backlink.gap + 1) + packed_number(backlink.source, usual_source)
  }
}

spec fn backlink_of(written: [Written], i: Int) -> Backlink {
  require 0 <= i < written.size and (i == 0 or written[i - 1].at < written[i].at)

  Backlink {
    source: written[i].source,
    gap: if i == 0 { 0 } else { written[i].at - written[i - 1].at },
  }
}

// Whether the bytes hold these backlinks, and each leads to the one before.
spec fn are_listed(written: [Written], bytes: [u8], usual_sources: [Size]) -> Bool {
  every i, backlink in written {
    (i == 0 or written[i - 1].at < backlink.at)
      and backlink.at / block_size < usual_sources.size
      and appears_at(
        bytes,
        packed_backlink(backlink_of(written, i), usual_sources[backlink.at / block_size]),
        backlink.at,
      )
  }
}

// Whether some backlinks name each of these sources in turn, once or more.
spec fn name_in_turn(written: [Written], sources: [Size]) -> Bool {
  (written.last()?.turn else -1) == sources.size - 1 and every i, backlink in written {
    sources.get(backlink.turn) == backlink.source
      and backlink.turn
        == if i == 0 {
          0
        } else {
          written[i - 1].turn + Int(written[i - 1].source != backlink.source)
        }
  }
}
