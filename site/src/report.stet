// The verdict on each sock.
import ./game
import ./rules/verdict { grade_of, worst_patch }
import ./words

pub view Report() {
  last_try = game.last_try else return

  <section class="report">
    <h2>
      if game.phase == :popped { "The verdict" } else { "Last try, marked on the socks" }
    </h2>
    <ul>
      for i, cloth in last_try.cloths key i {
        worst = worst_patch(cloth) else continue
        grade = grade_of(worst)
        <li>
          <span class="grade grade-{grade.name}">{grade.label}</span>
          <span class="finding"><b>"{game.load.socks[i].name}: "</b>{words.finding(worst)}</span>
        </li>
      }
    </ul>
  </section>
}
