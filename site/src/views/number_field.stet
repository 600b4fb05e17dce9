// What the tempo and delay fields share. Enter accepts a number, and anything else is refused and
// stays to be corrected. The refusal shows until she types again or leaves the field.

// `allowed` is the range in words, such as "0 to 500 ms".
pub view NumberField<T: Copy + Owned>(
  edit typed: Text,
  parse: fn(Str) -> T?,
  allowed: Str,
  before: view(),
  after: view() = view() {},
  on.accept: T,
  ...input,
) {
  var is_refused = false

  fn submit() {
    number = parse(@typed)
    @is_refused = number is none
    if number is some(accepted) { on.accept(accepted) }
  }

  // The field doesn't ask for a numeric keypad, since an iPhone's has no Enter.
  <form on.submit={submit()}>
    before()
    <input
      aria-invalid={@is_refused}
      autocomplete="off"
      enterkeyhint="go"
      value={edit @typed}
      on.input={@is_refused = false}
      on.blur={@is_refused = false}
      ...
    />
    after()
    if @is_refused {
      <p class="refusal" role="alert">"Choose a whole number from {allowed}."</p>
    }
  </form>
}
