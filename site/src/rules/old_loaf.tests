// The change that she asked for after too short a proof, too long a one, and a weak starter.
fn changes(fault: Fault) -> List<Direction?> {
  [Limit.short_proof, :long_proof, :starter].map(limit => given(fault, limit).old_direction)
}

test "an old loaf keeps the remedy that it was given" {
  expect changes(each(:flat, :dense, :gummy)) == [:longer, :sooner, :more_starter]
  expect changes(:cavernous) == [:longer, :sooner, none]
  expect changes(each(:bland, :blunt)) == [:longer, none, none]
  expect changes(:sour) == [none, :sooner, none]
  expect changes(:vinegary) == [none, none, none]
  expect changes(:pale) == [:sooner, :sooner, :sooner]
  expect given(each(Fault.all), :little_life) == Remedy { is_barely_alive: true }
}
