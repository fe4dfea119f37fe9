import widgets/shortcuts { Command }
import widgets/tabs
import widgets/toasts { ToastList }
import widgets/tooltips { Tooltips }
import ./dials { Dials, NameField }
import ./easel { Easel }
import ./figures/plate
import ./film
import ./painter
import ./sheet_controls { SheetControls }
import ./studio
import ./toolbar { ExportButtons, HistoryButtons }
import ./words

// No file is saved until an engraved plate has been painted at its own sheet's full size.
claim before Files.download(_) {
  any plate.draw(_, sheet, finish) returned marks {
    finish == :engraved and painter.paint(_, marks, sheet, sheet.pixels()) returned _
  }
}

// Nor is one saved if the browser has left the canvas blank.
claim before Files.download(_) { painter.is_painted(_) returned true }

table Showing | label: Str {
  plate       | "The plate"
  growth      | "Watch it grow"
}

type Step = back | forward

const commands = [
  Command { id: Step.back, label: "Undo", keys: "mod+z" },
  Command { id: Step.forward, label: "Redo", keys: "mod+shift+z" },
]

var showing = Showing.plate
var listener = shortcuts.Listener()

live scale_words =
  studio.stated_scale.map(scale => " {words.statement(scale, studio.sheet.paper)}.") else ""

// The listener would leave these keys to a text field, but the name is part of the page's history.
fn press(event: KeyEvent) {
  step = @listener.press(KeyEvent { ..event, in_text_field: false }, commands) else return
  match step {
    :back => studio.step_back()
    :forward => studio.step_forward()
  }
}

fn show(choice: Showing) {
  @showing = choice
  likes_motion = not Window.matches_media("(prefers-reduced-motion: reduce)")
  if choice == :growth and likes_motion { film.play() } else { film.pause() }
}

view Picture() {
  match @showing {
    :plate => <Easel
      subject={:plate(studio.specimen, studio.sheet)}
      finish={studio.finish}
      label={words.summary(studio.specimen) + @scale_words}
    />
    :growth => {
      <Easel
        subject={:growth(studio.specimen, film.spread, studio.sheet.ground)}
        finish={film.finish}
        label={words.moment(studio.specimen, film.spread)}
      />
      <film.Player/>
    }
  }
}

view Page() {
  <main class="studio dark" on.keydown={press(event)}>
    <hgroup>
      <h1>"Invented Mushroom Plates"</h1>
      <p>"Turn the dials, and grow one that nobody has found."</p>
    </hgroup>
    <tabs.Tabs
      id="views"
      aria-label="Views"
      items={Showing.all}
      selected={@showing}
      on.select={show(value)}
    >
      view label(choice) { {choice.label} }
    </tabs.Tabs>
    <tabs.Panel id="views" class="stage"><Picture/></tabs.Panel>
    <section class="controls" aria-label="The dials">
      <HistoryButtons/>
      <Dials/>
      <NameField/>
      <SheetControls/>
    </section>
    <ExportButtons/>
    <Tooltips/>
    <ToastList/>
  </main>
}
