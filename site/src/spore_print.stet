// Spores fall from between the gills, so a print has a ray of dust for each gap, and a bare line
// where each gill rested on the paper.
import ./gills { Gap, Gill, Girth, full_turn, gap_after }
import ./specimen { Specimen }

// The two starts are those of the gills on either side. Nearer the stem than a gill's start,
// there's nothing to part this ray from the next.
pub data Ray { gap: Gap, from_start: Girth, to_start: Girth }

pub fn rays(specimen: Specimen) -> List<Ray> {
  spec oldest = specimen.at(:elder).gills

  // A ring of gills has as many gaps as gills, and each ray lies under a gap of its own.
  claim result.size == oldest.size
  claim every i, ray in result { ray.gap == gap_after(oldest, i) }

  // No ray is empty, and none has a gill lying along it.
  claim every ray in result {
    ray.gap.from < ray.gap.to
      and every gill in oldest { not (ray.gap.from < gill.angle < ray.gap.to) }
  }

  // Each side of a ray is a gill of the oldest cap, with that gill's own start.
  claim every ray in result {
    oldest.has(Gill { angle: ray.gap.from, start: ray.from_start })
      and oldest.has(Gill { angle: ray.gap.to % full_turn, start: ray.to_start })
  }

  // The rays go once round, and leave no part of the rim out.
  claim result[0].gap.from == 0 and result[result.size - 1].gap.to == full_turn
  claim every i in 1..result.size { result[i - 1].gap.to == result[i].gap.from }
  claim never panics

  gills = specimen.at(:elder).gills
  List.filled_by(gills.size, i => Ray {
    gap: gap_after(gills, i),
    from_start: gills[i].start,
    to_start: gills[(i + 1) % gills.size].start,
  })
}
