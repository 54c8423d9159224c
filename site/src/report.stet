// The verdict on each sock.
import browser
import ./editor
import ./game
import ./picture/flaws
import ./rules/point { point }
import ./rules/verdict { Grade, grade_of, worst_patch }
import ./tries
import ./words

pub view Report() {
  last_try = tries.last_try else return

  <section class="report">
    <h2>
      if tries.phase == :popped { "The verdict" } else { "Last try, marked on the socks" }
    </h2>
    <ul>
      for i, cloth in last_try.cloths key i {
        worst = worst_patch(cloth) else continue
        grade = grade_of(worst)
        <li>
          <span class="grade grade-{grade.name}">{grade.label}</span>
          <span class="finding"><b>"{editor.load.socks[i].name}: "</b>{words.finding(worst)}</span>
          <span class="timings">{words.timings(cloth)}</span>
        </li>
      }
    </ul>
    if tries.phase == :wiring { <KeyToMarks/> }
  </section>
}

view KeyToMarks() {
  <p class="key">
    for grade in Grade.all {
      if not game.flaws.any(patch => grade_of(patch) == grade) { continue }
      <span>
        <canvas width="48" height="48" aria-hidden="true" on.mount={paint(element, grade)}></canvas>
        "{grade.name}"
      </span>
    }
  </p>
}

fn paint(canvas: HTMLCanvasElement, grade: Grade) {
  pen = canvas.get_context("2d") else return
  pen.scale(2.4, 2.4)
  pen.line_cap = :round
  flaws.draw_flaw(pen, grade, point(10, 10))
}
