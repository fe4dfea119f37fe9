// The buttons round the picture.
import icons { Icon }
import ./export
import ./printing
import ./studio

pub view HistoryButtons() {
  <div class="row">
    <button on.click={studio.find_another()}><Icon name={icons.dices}/>"Find another"</button>
    <button
      class="ghost icon"
      aria-label="Undo"
      data-tip="Undo"
      disabled={not studio.can_undo}
      on.click={studio.step_back()}
    >
      <Icon name={icons.undo_2}/>
    </button>
    <button
      class="ghost icon"
      aria-label="Redo"
      data-tip="Redo"
      disabled={not studio.can_redo}
      on.click={studio.step_forward()}
    >
      <Icon name={icons.redo_2}/>
    </button>
  </div>
}

pub view ExportButtons() {
  <div class="row export">
    <button class="ghost" on.click={export.copy_link()}>
      <Icon name={icons.link}/>"Copy link"
    </button>
    <button class="ghost" on.click={printing.print()}><Icon name={icons.printer}/>"Print"</button>
    <button
      class="primary"
      aria-busy={export.save_picture.running}
      on.click={export.save_picture()}
    >
      <Icon name={icons.download}/>"Save the plate"
    </button>
  </div>
}
