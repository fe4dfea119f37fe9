// The controls that choose the sheet.
import ./dials { Switch }
import ./figures/layout
import ./life_size
import ./sheet { Ground, Margin, Paper, WayUp }
import ./studio
import ./words

pub view SheetControls() {
  <fieldset class="sheet">
    <legend>"Sheet"</legend>
    <div class="dial">
      <label for="paper">"Paper"</label>
      <select
        id="paper"
        value={studio.sheet.paper}
        on.change={studio.adjust_sheet(it => it.paper = value)}
      >
        for paper in Paper.all { <option value={paper.name}>{paper.label}</option> }
      </select>
    </div>
    <div class="dial">
      <label for="margin">"Margin"</label>
      <select
        id="margin"
        value={studio.sheet.margin}
        disabled={not studio.sheet.paper.is_real}
        on.change={studio.adjust_sheet(it => it.margin = value)}
      >
        for margin in Margin.all {
          <option value={margin.name}>"{margin.millimeters} mm"</option>
        }
      </select>
    </div>
    <Options label="Way up">
      for way_up in WayUp.all {
        <Option
          name="way-up"
          label={way_up.label}
          is_chosen={studio.sheet.way_up == way_up}
          on.choose={studio.adjust_sheet(it => it.way_up = way_up)}
        />
      }
    </Options>
    <Options label="Ground">
      for ground in Ground.all {
        <Option
          name="ground"
          label={ground.label}
          is_chosen={studio.sheet.ground == ground}
          on.choose={studio.adjust_sheet(it => it.ground = ground)}
        />
      }
    </Options>
    <div class="switches">
      <Switch
        label="Life size"
        is_on={studio.sheet.wants_life_size}
        is_disabled={not studio.sheet.paper.is_real}
        on.flip={studio.adjust_sheet(it => it.wants_life_size = value)}
      />
    </div>
    <small aria-live="polite">
      if studio.stated_scale is some(scale) and scale != life_size.whole {
        (way_up, margin) = (studio.sheet.way_up, studio.sheet.margin)
        {words.advice(layout.smallest_life_size_paper(studio.design, way_up, margin), margin)}
      }
    </small>
  </fieldset>
}

view Options(label: Str, children: view()) {
  <div class="dial" role="radiogroup" aria-label={label}>
    <span>{label}</span>
    <div class="options">children()</div>
  </div>
}

view Option(name: HtmlName, label: Str, is_chosen: Bool, on.choose) {
  <label>
    <input type="radio" name={name} checked={is_chosen} on.change={on.choose()}/>{label}
  </label>
}
