import ../design { Design }
import ../specimen { grow }

test "the plate's captions give the counts of the gills that it draws" {
  specimen = grow(Design())
  texts = draw(specimen, :engraved)
    .filter_map(mark => if mark is :words(it) { some(it.text) } else { none })
  oldest = specimen.at(:elder).gills
  long = oldest.count(gill => gill.start <= 50_265)  // That's the girth of a 16 mm stem.
  expect texts[..3] == ["FUNGI IMAGINARII", "PLATE XXVII", "Nusquamita glaucovelata"]
  expect texts[5..].chunks(2).map(pair => pair.join(": ")) == [
    "1. Button: {specimen.at(:button).gills.size} gills",
    "2. Young: {specimen.at(:young).gills.size} gills",
    "3. Opening: {specimen.at(:opening).gills.size} gills",
    "4. Mature: {specimen.at(:mature).gills.size} gills",
    "5. Old: {oldest.size} gills",
    "6. Cut section: of the mature cap",
    "7. The gills, inked by age: {long} long and {oldest.size - long} short",
    "8. Spore print: {oldest.size} rays",
  ]
}
