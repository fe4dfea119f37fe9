// The colors of a mushroom, which change as it ages.
import colors { Color, rgb }
import ../form { Form }
import ./marks { blend, cream, umber }

const buff = rgb(226, 190, 124)

pub fn skin(form: Form) -> Color {
  faded = blend(form.design.pigment.color, cream, 0.1 * form.maturity)
  blend(faded, blend(umber, cream, 0.35), 0.3 * form.decline())
}

// Gills take the color of the spores as those ripen.
pub fn gills(form: Form) -> Color {
  blend(cream, form.design.spores.color, 0.1 + 0.45 * form.maturity.powi(3))
}

pub fn stem(form: Form) -> Color {
  blend(blend(cream, form.design.pigment.color, 0.05), buff, 0.18 + 0.25 * form.decline())
}
