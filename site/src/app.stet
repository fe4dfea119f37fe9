import widgets/shortcuts { Command }
import widgets/toasts { ToastList }
import widgets/tooltips { Tooltips }
import ./dials { Dials, NameField }
import ./easel { Easel }
import ./figures/plate
import ./studio
import ./toolbar { ExportButtons, HistoryButtons }
import ./words

type Step = back | forward

const commands = [
  Command { id: Step.back, label: "Undo", keys: "mod+z" },
  Command { id: Step.forward, label: "Redo", keys: "mod+shift+z" },
]

var listener = shortcuts.Listener()

fn press(event: KeyEvent) {
  step = @listener.press(event, commands) else return
  match step {
    :back => studio.step_back()
    :forward => studio.step_forward()
  }
}

view Page() {
  live marks = plate.draw(studio.specimen, studio.finish)

  <main class="studio dark" on.keydown={press(event)}>
    <hgroup>
      <h1>"Invented Mushroom Plates"</h1>
      <p>"Turn the dials, and grow one that nobody has found."</p>
    </hgroup>
    <section class="stage" aria-label="The picture">
      <Easel marks={@marks} label={words.summary(studio.specimen)}/>
    </section>
    <section class="controls" aria-label="The dials">
      <HistoryButtons/>
      <Dials/>
      <NameField/>
    </section>
    <ExportButtons/>
    <Tooltips/>
    <ToastList/>
  </main>
}
