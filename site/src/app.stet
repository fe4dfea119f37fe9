import widgets/tooltips { Tooltips }
import ./dials { Dials, NameField }
import ./easel { Easel }
import ./figures/plate
import ./studio
import ./words

view Page() {
  live marks = plate.draw(studio.specimen, studio.finish)

  <main class="studio dark">
    <hgroup>
      <h1>"Invented Mushroom Plates"</h1>
      <p>"Turn the dials, and grow one that nobody has found."</p>
    </hgroup>
    <section class="stage" aria-label="The picture">
      <div class="frame"><Easel marks={@marks} label={words.summary(studio.specimen)}/></div>
    </section>
    <section class="controls" aria-label="The dials">
      <Dials/>
      <NameField/>
    </section>
    <Tooltips/>
  </main>
}
