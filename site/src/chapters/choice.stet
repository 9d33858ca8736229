// A row of buttons, to choose one of a few numbers.

pub view Choice(label: Str, numbers: [Int], chosen: Int, on.choose: Int) {
  <div class="choice">
    <span>{label}</span>
    <div class="segmented" role="group" aria-label={label}>
      for number in numbers {
        <button
          aria-label="{label}: {number}"
          aria-pressed={number == chosen}
          on.click={on.choose(number)}
        >
          "{number}"
        </button>
      }
    </div>
  </div>
}
