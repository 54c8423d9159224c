// The instructions, and the button that opens them.
import icons { Icon }
import widgets/dialog
import widgets/shortcuts
import ./keys

pub view Help() {
  var is_open = false

  <button
    class="icon ghost"
    aria-label="How to play"
    data-tip="Rules and keys"
    on.click={@is_open = true}
  >
    <Icon name={icons.circle_question_mark}/>
  </button>
  if @is_open {
    <dialog.Dialog class="help" aria-label="Instructions" on.close={@is_open = false}>
      <header>
        <h2>"How to toast a sock"</h2>
        <button class="primary" on.click={@is_open = false}>"Got it"</button>
      </header>
      <Instructions/>
      <h3>"Keys, once you've tabbed to the toaster"</h3>
      <shortcuts.Sheet commands={keys.all_commands}/>
    </dialog.Dialog>
  }
}

view Instructions() {
  <p>
    "Drag one wire from terminal to terminal, without letting it touch itself. "
    "Drag its middle to bend it, or click it to snip it. Then push the lever."
  </p>
  <Tips/>
  <p>
    "Each sock is judged by its worst patch. Socks that are just damp or singed earn one star. "
    "Perfect ones earn two, or three if they pop up by par, while the timer is on the green."
  </p>
  <p>
    <b>"Mirror"</b>
    " saves work on Marge's socks and Biscuit's booties. Draw one side from either terminal, then "
    "press Mirror or R. It adds the other side, and joins the loose ends with a level run. Keep to "
    "your own half, and leave that run clear, or the wire would touch itself. To mirror a joined "
    "wire, snip it first."
  </p>
  <p>
    <b>"The drying map"</b>
    " shows when each patch would dry with your wire: early (by half the par time), in time (by "
    "par), late (by 3:00) or not at all. A ring marks each sock's slowest patch, or its wettest. "
    "Turn it on with its switch, or press M. It can't foretell a scorch, so push the lever for that."
  </p>
  <p>
    <b>"The replay"</b>
    " comes after the pop. Drag its slider, or use the arrow keys on it, to see the socks at any "
    "second of that try. It marks par and the first scorch."
  </p>
}

// The note that's on show until there's a verdict to take its place.
pub view StickyNote() {
  <aside class="note">
    <h2>"Dry the socks, and don't scorch them!"</h2>
    <Tips/>
  </aside>
}

view Tips() {
  <ul class="tips">
    <li><b>"A longer wire runs cooler,"</b> " even if the extra is nowhere near a sock."</li>
    <li><b>"Close turns make hot spots."</b> " Round a corner off with a diagonal to cool it."</li>
    <li><b>"Heels are thick, and toes are thin."</b> " The bluer the cloth, the wetter it is."</li>
    <li><b>"Only dry cloth can scorch,"</b> " so try to have it all dry at the same moment."</li>
  </ul>
}
