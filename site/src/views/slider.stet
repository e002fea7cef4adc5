// A slider with its label, and its value in words.
pub view Slider(
  label: Str,
  reading: Str,
  number: Int,
  least: Int,
  most: Int,
  by_steps_of: Int = 1,
  on.slide: Int,
  ...input,
) {
  <label class="slider">
    <span>{label}</span>
    <output>{reading}</output>
    <input
      type="range"
      aria-label={label}
      aria-valuetext={reading}
      min={least}
      max={most}
      step={by_steps_of}
      value={number}
      on.input={on.slide(value)}
      ...
    />
  </label>
}
