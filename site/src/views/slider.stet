// A labeled slider for a whole number, which shows its value.
pub view Slider(
  label: Str,
  amount: Int,
  least: Int,
  most: Int,
  on.slide: Int,
  unit: Str = "g",
  step: Int = 1,
) {
  <div class="slider">
    <span>{label}</span>
    <input
      type="range"
      aria-label={label}
      aria-valuetext="{amount} {unit}"
      min={least}
      max={most}
      step={step}
      value={amount}
      on.input={on.slide(value)}
    />
    <b>"{amount} {unit}"</b>
  </div>
}
