// A dataset's readings as the contouring sees them: axes, with nothing left of how they were
// written down.
import codec
import sha256
import ./grid { Spacing }
import ./kamb { max_readings }
import ./orientation { Axis, Kind, Reading }

pub fn axes(readings: [Reading], kind: Kind) -> List<Axis> {
  claim result.size == readings.size

  readings.map(reading => reading.axis(kind).normalized())
}

// Names a contouring by all that its result depends on, which the order of the axes isn't part of.
// These are saved, so changing how they're made would contour every resubmission again.
pub fn fingerprint(readings: [Reading], kind: Kind, spacing: Spacing) -> Text {
  codec.hex(sha256.sha256(hashed_bytes(axes(readings, kind), spacing)))
}

// Says that `fingerprint` returns `name`. A rule about stored rows can't just call code that isn't
// proved to return, so this asks whether it does.
pub spec fn is_fingerprint_of(
  name: Str,
  readings: List<Reading>,
  kind: Kind,
  spacing: Spacing,
) -> Bool {
  fingerprint(readings, kind, spacing) returns _
    and (if fingerprint(readings, kind, spacing) returns made { made == name })
}

pub fn hashed_bytes(plotted: [Axis], spacing: Spacing) -> List<u8> {
  require plotted.size <= max_readings

  encode(sorted_codes(plotted), spacing)
}

fn sorted_codes(plotted: [Axis]) -> List<u64> { plotted.map(axis => code_of(axis)).sorted() }

fn code_of(axis: Axis) -> u64 { u64(axis.trend.units * (1 << 32) + axis.plunge.units) }

fn encode(codes: [u64], spacing: Spacing) -> List<u8> {
  require codes.size <= max_readings

  claim result.size == 1 + 8 * codes.size and result[0] == spacing
  claim every i in 0..codes.size { result.load_be64(1 + 8 * i) == codes[i] }

  var bytes: List<u8> = [u8(spacing)]
  for code in codes { bytes.put_be64(code) }
  bytes
}

// Readings that plot as the same axes have one fingerprint, whatever their order or spelling.
pub proof fn same_axes_have_one_fingerprint(
  a: [Reading],
  b: [Reading],
  a_kind: Kind,
  b_kind: Kind,
  spacing: Spacing,
) {
  claim if is_permutation(axes(a, a_kind), axes(b, b_kind)) {
    fingerprint(a, a_kind, spacing) == fingerprint(b, b_kind, spacing)
  } by {
    prove sorted_codes(axes(a, a_kind)) == sorted_codes(axes(b, b_kind))
  }
}

// Nothing else is lost on the way to the hash. So unless SHA-256 has a collision, datasets that
// have the same fingerprint have the same spacing, and each axis as many times.
pub proof fn only_order_is_ignored(a: [Axis], b: [Axis], a_spacing: Spacing, b_spacing: Spacing) {
  require a.size <= max_readings, b.size <= max_readings

  claim if hashed_bytes(a, a_spacing) == hashed_bytes(b, b_spacing) {
    a_spacing == b_spacing and is_permutation(a, b)
  } by {
    encoding_loses_nothing(sorted_codes(a), sorted_codes(b), a_spacing, b_spacing)
    prove every axis in a + b { a.count_of(axis) == b.count_of(axis) } by {
      // Each list has an axis as often as their common codes have its code.
      codes_count_axes(a, axis)
      codes_count_axes(b, axis)
    }
  }
}

proof fn encoding_loses_nothing(a: [u64], b: [u64], a_spacing: Spacing, b_spacing: Spacing) {
  require a.size <= max_readings, b.size <= max_readings

  claim if encode(a, a_spacing) == encode(b, b_spacing) { a_spacing == b_spacing and a == b }
}

proof fn codes_count_axes(plotted: [Axis], axis: Axis) {
  claim sorted_codes(plotted).count_of(code_of(axis)) == plotted.count_of(axis)
}
