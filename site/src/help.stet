import icons { Icon }
import widgets/dialog
import widgets/shortcuts
import ./keys

pub view Help() {
  var is_open = false

  <button class="ghost small" on.click={@is_open = true}>
    <Icon name={icons.book_open}/>"How to play"
  </button>
  if @is_open {
    <dialog.Dialog class="help" aria-label="Feed the pigeon" on.close={@is_open = false}>
      <h2>"Feed the pigeon"</h2>
      <div class="parts">
        <Instructions/>
        <shortcuts.Sheet class="wide-only" commands={keys.commands}/>
      </div>
      <footer><button class="primary" on.click={@is_open = false}>"Close"</button></footer>
    </dialog.Dialog>
  }
}

view Instructions() {
  <ol>
    <li>
      <b>"Choose a moment. "</b>
      "Drag the next ball along the timeline, or pause the tape and aim on the courtyard."
    </li>
    <li>
      <b>"Add a throw. "</b>
      "Drag on the courtyard and let go, or set the dials. The dots lead to the ball's first contact."
    </li>
    <li>
      <b>"Watch the loop. "</b>
      "Every earlier throw happens again. Dashed ghosts show where things went in the last loop."
    </li>
    <li>
      <b>"Read the timeline. "</b>
      "A contact is ● repeated, ◆ new, or ✕ spoiled if it no longer happens. The flag is on the first that differs."
    </li>
    <li>
      <b>"Too many contacts? "</b>
      "Turn on Hide bounces to leave out the balls' hits on the cobbles, house, balcony, walls, pillar and arch. The flag stays where it is, and the tape plays the same."
    </li>
    <li>
      <b>"Read the bars. "</b>
      "They show when the gate is open and how high, when the fountain is on, and when the pigeon is startled (striped) or fed (green). An outline is a bar of the last loop."
    </li>
    <li>
      <b>"See what changed. "</b>
      "Each line says when a thing first differs from the last loop, and why. Choose one to pause there, highlight its chain of causes, ring the thing and its cause (dashed), and list only that thing's contacts, until you press Show all."
    </li>
    <li>
      <b>"Missed? Take it back. "</b>
      "The last loop returns exactly, and the throw is on the dials for you to nudge."
    </li>
  </ol>
}
