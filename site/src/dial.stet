// A slider, between its label and a reading of what it's set to.

// The reading is the number itself, unless there are `words` for it. Other attributes go to it.
pub view Dial(
  label: Str,
  setting: Int,
  least: Int,
  most: Int,
  step: Int = 1,
  words: Str? = none,
  on.input: Int,
  ...span,
) {
  <label class="dial">
    {label}
    <input
      type="range"
      aria-label={label}
      min={least}
      max={most}
      step={step}
      value={setting}
      on.input={on.input(value)}
    />
    <span ...>
      if words is some(reading) { {reading} } else { "{setting}" }
    </span>
  </label>
}
