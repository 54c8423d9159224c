// The colleagues who are waiting for the toaster, and the one whose turn it is.
import browser
import widgets/tabs
import ./cast { Mood, name_of, remark }
import ./editor
import ./game
import ./logbook
import ./picture/colleague
import ./rules/loads { Owner }
import ./rules/point { point }
import ./rules/verdict { is_perfect }

pub view Queue(children: view()) {
  <tabs.Tabs
    id="queue"
    class="queue"
    aria-label="Whose socks"
    items={Owner.all}
    selected={editor.owner}
    on.select={game.serve(value)}
  >
    view label(owner) {
      stars = logbook.saved.stars(owner)
      <span data-tip={name_of(owner)}>
        <Portrait owner={owner} mood={if is_perfect(stars) { :delighted } else { :glum }}/>
      </span>
      <span class="stars" aria-hidden="true">
        for star in 1..=3 { <span class.won={star <= stars}>"★"</span> }
      </span>
      <span class="sr-only">"{name_of(owner)}: {stars} of 3 stars"</span>
    }
  </tabs.Tabs>
  <Finale/>
  <tabs.Panel id="queue" class="turn">
    <div class="speaker">
      <Portrait owner={editor.owner} mood={game.mood}/>
      <div><h2>{name_of(editor.owner)}</h2><p>{remark(editor.owner, game.mood)}</p></div>
    </div>
    children()
  </tabs.Panel>
}

view Finale() {
  stars = Owner.all.map(owner => Int(logbook.saved.stars(owner)))

  if Owner.all.all(owner => is_perfect(logbook.saved.stars(owner))) {
    <p class="finale">
      "The whole office has dry feet! You've won {stars.sum()} of {3 * stars.size} stars."
    </p>
  }
}

view Portrait(owner: Owner, mood: Mood) {
  <canvas
    class="portrait"
    width="160"
    height="160"
    aria-hidden="true"
    key="{owner.name} {mood.name}"
    on.mount={paint(element, owner, mood)}
  ></canvas>
}

fn paint(canvas: HTMLCanvasElement, owner: Owner, mood: Mood) {
  pen = canvas.get_context("2d") else return
  pen.translate(80, 82)
  pen.scale(1.75, 1.75)
  pen.line_cap = :round
  colleague.draw(pen, owner, mood, point(-0.4, 0))
}
