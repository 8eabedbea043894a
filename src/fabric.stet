// A dataset's readings as the contouring sees them: axes, with nothing left of how they were
// written down.
import codec
import sha256
import ./grid { Spacing }
import ./orientation { Axis, Kind, Reading }

pub fn axes(readings: [Reading], kind: Kind) -> List<Axis> {
  claim result.size == readings.size

  readings.map(reading => reading.axis(kind).normalized())
}

// Names a contouring by all that its result depends on, which the order of the axes isn't part of.
// These are saved, so changing how they're made would contour every resubmission again.
pub fn fingerprint(readings: [Reading], kind: Kind, spacing: Spacing) -> Text {
  var hash = sha256.Sha256.new()
  hash.add([u8(spacing)])
  for (trend, plunge) in axes(readings, kind)
      .map(axis => (axis.trend.units, axis.plunge.units))
      .sorted() {
    hash.add(u32(trend).be_bytes())
    hash.add(u32(plunge).be_bytes())
  }

  codec.hex(hash.digest())
}
