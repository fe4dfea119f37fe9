// The controls that shape the mushroom.
import browser
import ./controls { RadioGroup, Swatch, Switch }
import ./design { Dial, Pigment, Spores }
import ./slider { Slider }
import ./studio
import ./words

pub view Dials() {
  <div class="dials">
    <fieldset>
      <legend>"Cap"</legend>
      <Sliders dials={[:cap_width, :dome, :crown, :waves]}/>
      <RadioGroup label="Color" look={:swatches}>
        for pigment in Pigment.all {
          <Swatch
            name="pigment"
            label="{pigment.label} cap"
            color={pigment.color}
            is_chosen={studio.design.pigment == pigment}
            on.choose={studio.adjust(it => it.design.pigment = pigment)}
          />
        }
      </RadioGroup>
    </fieldset>
    <fieldset>
      <legend>"Stem"</legend>
      <Sliders dials={[:stem_height, :stem_width, :foot, :lean]}/>
    </fieldset>
    <fieldset>
      <legend>"Gills"</legend>
      <Sliders dials={[:gill_spacing, :gill_reach]}/>
      <RadioGroup label="Spores" look={:swatches}>
        for spores in Spores.all {
          <Swatch
            name="spores"
            label="{spores.label} spores"
            color={spores.color}
            is_chosen={studio.design.spores == spores}
            on.choose={studio.adjust(it => it.design.spores = spores)}
          />
        }
      </RadioGroup>
      <small>"A new gill starts wherever a gap passes the spacing."</small>
    </fieldset>
    <Veil/>
  </div>
}

view Veil() {
  <fieldset>
    <legend>"Veil"</legend>
    <div class="switches">
      <Switch
        label="Over the young cap"
        is_on={studio.design.has_veil}
        on.flip={studio.adjust(it => it.design.has_veil = value)}
      />
      <Switch
        label="Stem ring"
        is_on={studio.design.has_ring}
        on.flip={studio.adjust(it => it.design.has_ring = value)}
      />
    </div>
    <Sliders dials={[:patch_size]} is_disabled={not studio.design.has_veil}/>
  </fieldset>
}

// The browser keeps a history of its own for a field, which knows nothing of Undo or Find another.
fn is_browsers_undo(handle: EventHandle) -> Bool {
  browser.event_of(handle)?.as<InputEvent>()?.input_type is some("historyUndo" | "historyRedo")
}

// That history is refused beforehand, or else turned down if the browser doesn't ask first.
pub view NameField() {
  <label class="name">
    "Name"
    <input
      maxlength="60"
      autocomplete="off"
      spellcheck="false"
      placeholder={words.latin_name(studio.design)}
      value={studio.design.name}
      on.beforeinput={if is_browsers_undo(event.handle) { event.prevent_default() }}
      on.input={
        if is_browsers_undo(event.handle) { return }
        studio.try_out(:name, it => it.name = copy value)
      }
      on.change={studio.settle()}
    />
  </label>
}

view Sliders(dials: [Dial], is_disabled: Bool = false) {
  for dial in dials {
    reading = words.reading(dial, studio.design.get(dial))
    <div class="dial" class.off={is_disabled}>
      <label for="dial-{dial.name}">{dial.label}</label>
      <Slider
        id="dial-{dial.name}"
        min={dial.low}
        max={dial.high}
        disabled={is_disabled}
        aria-valuetext={reading}
        setting={studio.design.get(dial)}
        on.slide={studio.try_out(:dial(dial), it => it.turn(dial, value))}
        on.let_go={studio.settle()}
      />
      <span class="reading" aria-hidden="true">{reading}</span>
    </div>
  }
}
