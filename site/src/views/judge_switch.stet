import ../state/judging { Span }

pub view JudgeSwitch() {
  <div class="judge" role="radiogroup" aria-label="Judge by">
    <strong>"Judge by"</strong>
    for span in Span.all {
      <label>
        <input
          type="radio"
          name="judge-by"
          checked={span == judging.span}
          on.change={judging.judge_by(span)}
        />
        {span.label}
      </label>
    }
    <small>"For the ranking and “Find a better mix”"</small>
  </div>
}
