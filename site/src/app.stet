import ./design { Design }
import ./easel { Easel }
import ./figures/plate
import ./specimen { grow }

view Page() {
  <main>
    <Easel marks={plate.draw(grow(Design()))} label="The plate"/>
  </main>
}
