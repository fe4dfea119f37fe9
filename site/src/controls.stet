// The small controls, which know nothing of the mushroom or the sheet.
import colors { Color }

// Whether a group holds Swatches or Options. Each is a class in style.css.
pub type Look = swatches | options

pub view RadioGroup(label: Str, look: Look, children: view()) {
  <div class="dial" role="radiogroup" aria-label={label}>
    <span>{label}</span>
    <div class={look.name}>children()</div>
  </div>
}

pub view Swatch(name: HtmlName, label: Str, color: Color, is_chosen: Bool, on.choose) {
  <input
    type="radio"
    name={name}
    aria-label={label}
    data-tip={label}
    style.background-color="{color}"
    checked={is_chosen}
    on.change={on.choose()}
  />
}

pub view Option(name: HtmlName, label: Str, is_chosen: Bool, on.choose) {
  <label>
    <input type="radio" name={name} checked={is_chosen} on.change={on.choose()}/>{label}
  </label>
}

pub view Switch(label: Str, is_on: Bool, is_disabled: Bool = false, on.flip: Bool) {
  <label>
    <input
      type="checkbox"
      role="switch"
      checked={is_on}
      disabled={is_disabled}
      on.change={on.flip(checked)}
    />
    {label}
  </label>
}
