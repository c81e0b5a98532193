// The fields that the editors of clauses and of qualities share.
import ../history
import ../rules/tree { Level, Measure }
import ../wording

// `reading` is the slider's position in words.
pub view Slider(at: Int, reading: Str, on.move: Int, ...input) {
  <div class="slider">
    <input
      type="range"
      ...
      value={at}
      aria-valuetext={reading}
      on.input={history.as_part_of_slide(() => on.move(value))}
      on.change={history.end_slide()}
      on.blur={history.end_slide()}
    />
    <span aria-hidden="true">{reading}</span>
  </div>
}

// It's made afresh for each measure, since a browser clamps a slider's value to its old range.
pub view LevelSlider(label: Str, measure: Measure, level: Level, on.move: Level) {
  <Slider
    key={measure}
    aria-label={label}
    min={measure.lowest}
    max={measure.highest}
    step={measure.step}
    at={level}
    reading={wording.amount(measure, level)}
    on.move={on.move(value)}
  />
}
