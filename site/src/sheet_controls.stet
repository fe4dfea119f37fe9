// The controls that choose the sheet.
import ./controls { Option, RadioGroup, Switch }
import ./figures/layout
import ./life_size
import ./sheet { Ground, Margin, Paper, WayUp }
import ./studio
import ./words

pub view SheetControls() {
  <fieldset class="sheet">
    <legend>"Sheet"</legend>
    <div class="dial">
      <label for="paper">"Paper"</label>
      <select
        id="paper"
        value={studio.sheet.paper}
        on.change={studio.adjust(it => it.sheet.paper = value)}
      >
        for paper in Paper.all { <option value={paper.name}>{paper.label}</option> }
      </select>
    </div>
    <div class="dial">
      <label for="margin">"Margin"</label>
      <select
        id="margin"
        value={studio.sheet.margin}
        disabled={not studio.sheet.paper.is_real}
        on.change={studio.adjust(it => it.sheet.margin = value)}
      >
        for margin in Margin.all {
          <option value={margin.name}>"{margin.millimeters} mm"</option>
        }
      </select>
    </div>
    <RadioGroup label="Way up" look={:options}>
      for way_up in WayUp.all {
        <Option
          name="way-up"
          label={way_up.label}
          is_chosen={studio.sheet.way_up == way_up}
          on.choose={studio.adjust(it => it.sheet.way_up = way_up)}
        />
      }
    </RadioGroup>
    <RadioGroup label="Ground" look={:options}>
      for ground in Ground.all {
        <Option
          name="ground"
          label={ground.label}
          is_chosen={studio.sheet.ground == ground}
          on.choose={studio.adjust(it => it.sheet.ground = ground)}
        />
      }
    </RadioGroup>
    <div class="switches">
      <Switch
        label="Life size"
        is_on={studio.sheet.wants_life_size}
        is_disabled={not studio.sheet.paper.is_real}
        on.flip={studio.adjust(it => it.sheet.wants_life_size = value)}
      />
    </div>
    <small aria-live="polite">
      if studio.stated_scale is some(scale) and scale != life_size.whole {
        (way_up, margin) = (studio.sheet.way_up, studio.sheet.margin)
        {words.advice(layout.smallest_life_size_paper(studio.design, way_up, margin), margin)}
      }
    </small>
  </fieldset>
}
