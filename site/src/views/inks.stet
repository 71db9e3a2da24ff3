import ../rules/ink { Ink }

// A swatch and its name. No ink stands for a clean unit.
pub view InkChip(ink: Ink?) {
  <span class="ink">
    if ink is some(loaded) {
      <i style.background-color={loaded.color}></i>{loaded.label}
    } else {
      <i></i>"Clean"
    }
  </span>
}
