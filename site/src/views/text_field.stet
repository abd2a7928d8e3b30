// A labeled field. Below it is a hint, or else what's wrong with what was typed.
pub view TextField(
  label: Str,
  text: Str,
  hint: Str = "",
  problem: Str = "",
  on.type: Text,
  ...input,
) {
  <div class="text-field">
    <label>
      {label}
      <input
        value={text}
        aria-invalid={not problem.is_empty()}
        autocomplete="off"
        on.input={on.type(value)}
        ...
      />
    </label>
    if not problem.is_empty() {
      <small class="danger">{problem}</small>
    } else if not hint.is_empty() {
      <small class="muted">{hint}</small>
    }
  </div>
}
