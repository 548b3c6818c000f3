// The switch that hides bounces. It only changes which marks are drawn, and it's never saved.
import ./game
import ./rules/bounces

pub var is_on = false

pub live marks = bounces.shown(game.marks, @is_on)
pub live hidden_count = game.marks.size - @marks.size

pub view BounceSwitch() {
  <label><input type="checkbox" role="switch" checked={edit @is_on}/>"Hide bounces"</label>
}
