// The buttons round the picture.
import icons { Icon }
import ./studio

pub view HistoryButtons() {
  <div class="row">
    <button on.click={studio.find_another()}><Icon name={icons.dices}/>"Find another"</button>
    <button
      class="ghost icon"
      aria-label="Undo"
      data-tip="Undo"
      disabled={not studio.can_undo}
      on.click={studio.step_back()}
    >
      <Icon name={icons.undo_2}/>
    </button>
    <button
      class="ghost icon"
      aria-label="Redo"
      data-tip="Redo"
      disabled={not studio.can_redo}
      on.click={studio.step_forward()}
    >
      <Icon name={icons.redo_2}/>
    </button>
  </div>
}
