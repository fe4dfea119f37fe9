// Spores fall from between the gills, so a print has a ray of dust for each gap, and a bare line
// where each gill rested on the paper.
import ./gills { Gap, Girth, gap_after }
import ./specimen { Specimen }

// The two starts are those of the gills on either side. Nearer the stem than a gill's start,
// there's nothing to part this ray from the next.
pub data Ray { gap: Gap, from_start: Girth, to_start: Girth }

pub fn rays(specimen: Specimen) -> List<Ray> {
  spec oldest = specimen.at(:elder).gills

  // A ring of gills has as many gaps as gills, and each ray lies under a gap of its own.
  claim result.size == oldest.size
  claim every i, ray in result { ray.gap == gap_after(oldest, i) }

  // No ray is empty, and none has a gill lying along it.
  claim every ray in result {
    ray.gap.from < ray.gap.to
      and every gill in oldest { not (ray.gap.from < gill.angle < ray.gap.to) }
  }

  gills = specimen.at(:elder).gills
  List.filled_by(gills.size, i => Ray {
    gap: gap_after(gills, i),
    from_start: gills[i].start,
    to_start: gills[(i + 1) % gills.size].start,
  })
}
